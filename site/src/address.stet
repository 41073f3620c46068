// Keeps the selection in the page's address, so that Back undoes a click and a link can be shared.
import ./league { Club, Ground, Season, current_season, first_season }
import ./scope { Seasons, Selection, Venue }

pub fn address_of(selection: Selection) -> Href {
  (team, opponent) = (selection.team?.name else "", selection.opponent?.name else "")
  (venue, seasons) = (venue_name(selection.venue), selection.seasons)
  "?team={team}&opponent={opponent}&venue={venue}&from={seasons.from}&to={seasons.to}"
}

// `query` looks up a part of the address. Anything that makes no sense is left unselected.
pub fn selection_from(query: fn(Str) -> Text?) -> Selection {
  // No address can set a club against itself, which the club charts rely on.
  claim result.team is none or result.team != result.opponent

  team = Club.from_name(query("team") else "")
  opponent = Club.from_name(query("opponent") else "")
  from = read_season(query("from") else "") else first_season
  to = read_season(query("to") else "") else current_season
  Selection {
    team,
    opponent: if opponent == team { none } else { opponent },
    venue: read_venue(query("venue") else ""),
    seasons: Seasons.between(from, to),
  }
}

fn read_season(text: Str) -> Season? { Season.of(try text.to_int()) }

fn venue_name(venue: Venue) -> Str {
  match venue {
    :anywhere => ""
    :home => "home"
    :away => "away"
    :at(ground) => ground.name
  }
}

fn read_venue(name: Str) -> Venue {
  if name == "home" { return :home }
  if name == "away" { return :away }
  :at(Ground.from_name(name) else return :anywhere)
}
