// The clubs, grounds and seasons of the made-up Merrow Isle League, and the shape of a fixture and
// of a result.
import time { Date }

pub table Club | title: Str    | code: Str | color: Literal {
  aldermouth   | "Aldermouth"  | "ALD"     | "#e5484d"
  brackwater   | "Brackwater"  | "BRK"     | "#3e8ef7"
  corvale      | "Corvale"     | "COR"     | "#b98af5"
  dunmarrow    | "Dunmarrow"   | "DUN"     | "#f08c3a"
  elmsworth    | "Elmsworth"   | "ELM"     | "#4cbb6c"
  fennick      | "Fennick"     | "FEN"     | "#ecd04a"
  glasshaven   | "Glasshaven"  | "GLA"     | "#7fd3f2"
  harrowby     | "Harrowby"    | "HAR"     | "#c95b8b"
  inchbarrow   | "Inchbarrow"  | "INC"     | "#e8e8e8"
  kestrel_bay  | "Kestrel Bay" | "KES"     | "#2fbfae"
  lythmoor     | "Lythmoor"    | "LYT"     | "#b58a63"
  mirefield    | "Mirefield"   | "MIR"     | "#8f9bf5"
}

// `opened` is the first season that a club played at the ground. Two clubs have moved.
pub table Ground | title: Str      | club: Club   | opened: Int | capacity: Int {
  quayside       | "Quayside"      | :aldermouth  | 1987        | 17_500
  beacon_park    | "Beacon Park"   | :aldermouth  | 2009        | 31_000
  saltings       | "Saltings"      | :brackwater  | 1987        | 24_000
  rook_lane      | "Rook Lane"     | :corvale     | 1987        | 19_000
  castle_hill    | "Castle Hill"   | :dunmarrow   | 1987        | 27_500
  orchard_road   | "Orchard Road"  | :elmsworth   | 1987        | 14_000
  heron_way      | "Heron Way"     | :fennick     | 1987        | 11_500
  kiln_street    | "Kiln Street"   | :glasshaven  | 1987        | 13_000
  lantern_field  | "Lantern Field" | :glasshaven  | 2001        | 22_000
  plough_end     | "Plough End"    | :harrowby    | 1987        | 16_000
  cairn_park     | "Cairn Park"    | :inchbarrow  | 1987        | 9_500
  cliff_top      | "Cliff Top"     | :kestrel_bay | 1987        | 15_000
  tannery_row    | "Tannery Row"   | :lythmoor    | 1987        | 18_000
  sedge_meadow   | "Sedge Meadow"  | :mirefield   | 1987        | 12_500
}

pub const first_season = 1987
pub const current_season = 2026
pub const rounds_in_a_season = 22

// A season goes by the year that it starts in.
pub type Season = Int where first_season <= it <= current_season

pub fn season_name(season: Season) -> Text { "{season}/{((season + 1) % 100).zero_pad(2)}" }

pub fn Club.ground_in(self, season: Season) -> Ground {
  Ground.all.last_where(ground => ground.club == self and ground.opened <= season)
    else panic("every club has a ground from the first season on")
}

// A ground closes in the summer before its club's first season at the next one.
pub fn Ground.closed(self) -> Int? {
  Ground.all.first_where(next => next.club == @club and next.opened > @opened)?.opened
}

pub data Fixture { home: Club, away: Club }

pub table Outcome | letter: Str {
  win             | "W"
  draw            | "D"
  defeat          | "L"
}

// A match as one of its two clubs saw it. Both views of a match have the same `match_id`.
pub data Game {
  match_id: Int,
  season: Season,
  round: u8,
  date: Date,
  team: Club,
  opponent: Club,
  is_home: Bool,
  ground: Ground,
  scored: u8,
  conceded: u8,
  crowd: u16?,               // It's unknown for the match that she's following.
  is_in_play: Bool = false,  // If so, the score is only the present one.
}

pub fn Game.outcome(self) -> Outcome {
  if @scored > @conceded { :win } else if @scored == @conceded { :draw } else { :defeat }
}

// The score as a scoreboard shows it.
pub fn Game.home_first(self) -> (u8, u8) {
  if @is_home { (@scored, @conceded) } else { (@conceded, @scored) }
}

// The same match, as the opponent saw it.
pub fn Game.reversed(self) -> Game {
  claim (result.outcome() == :win) == (@outcome() == :defeat)
  claim (result.outcome() == :draw) == (@outcome() == :draw)
  claim result.team == @opponent and result.opponent == @team and result.is_home != @is_home
  claim result.scored == @conceded and result.conceded == @scored

  Game {
    ..self,
    team: @opponent,
    opponent: @team,
    is_home: not @is_home,
    scored: @conceded,
    conceded: @scored,
  }
}

const months: List<Text> = [
  "January", "February", "March", "April", "May", "June", "July", "August", "September", "October",
  "November", "December",
]

pub fn long_date(date: Date) -> Text { "{date.day} {months[date.month - 1]} {date.year}" }

pub fn short_date(date: Date) -> Text {
  "{date.day} {months[date.month - 1].first_bytes(3)} {date.year}"
}

expect season_name(1999) == "1999/00" and season_name(2026) == "2026/27"
expect Club.aldermouth.ground_in(2008) == :quayside
expect Club.aldermouth.ground_in(2009) == :beacon_park
expect Date.of(2004, 9, 4).map(long_date) == "4 September 2004"
expect Date.of(2004, 12, 25).map(short_date) == "25 Dec 2004"
