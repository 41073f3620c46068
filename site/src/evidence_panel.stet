// The chosen sentence, and the matches that prove it.
import fields
import time { Date }
import extra/data_table
import widgets/tabs
import ./desk
import ./evidence { Exhibit, Role, title }
import ./facts { Fact }
import ./league { Game, Outcome, short_date }
import ./sentence_view { Sentence }
import ./wall { Wall }
import ./wording { scoreline }

pub view EvidencePanel() {
  <section class="panel evidence" id="evidence" aria-label="The evidence">
    if desk.chosen is some(fact) {
      <blockquote aria-live="polite"><Sentence fact={fact}/></blockquote>
      <Wall fact={fact}/>
      <Exhibits fact={fact} key={fact.id()}/>
    } else {
      <p class="empty">"The matches that prove a sentence will light up here."</p>
    }
  </section>
}

view Exhibits(fact: Fact) {
  var picked = Role.proof

  // A goal can take away the group that she was reading, and leave the line chosen.
  live open: Role = if desk.exhibits.any(exhibit => exhibit.role == @picked) {
    @picked
  } else {
    :proof
  }

  <tabs.Tabs
    id="exhibits"
    aria-label="Matches to list"
    items={desk.exhibits.map(exhibit => exhibit.role)}
    selected={@open}
    on.select={@picked = value}
  >
    view label(role) {
      <span class="swatch lit-{role.name}"></span>
      <span class="exhibit">
        {title(fact, role)}
        " "
        for exhibit in desk.exhibits if exhibit.role == role {
          <small>{exhibit.size_words()}</small>
        }
      </span>
    }
  </tabs.Tabs>
  <tabs.Panel id="exhibits" class="listing">
    for exhibit in desk.exhibits if exhibit.role == @open { <GameTable games={exhibit.games}/> }
  </tabs.Panel>
}

data Line {
  number: Int,
  date: Date,
  opponent: Text,
  ground: Text,
  result: Text,
  outcome: Outcome?,  // A match in play has none yet.
  crowd: Int?,
}

Line is fields.Fields

fn line_for(number: Int, game: Game) -> Line {
  Line {
    number,
    date: game.date,
    opponent: game.opponent.title,
    ground: "{game.ground.title} ({if game.is_home { "H" } else { "A" }})",
    result: "{if game.is_in_play { "In play" } else { game.outcome().letter }} {scoreline(game)}",
    outcome: if game.is_in_play { none } else { game.outcome() },
    crowd: game.crowd.map(crowd => Int(crowd)),
  }
}

// The newest game comes first, so the top row's number is the count in the sentence.
view GameTable(games: [Game]) {
  live result_width: data_table.Width = if games.any(game => game.is_in_play) { 112 } else { 78 }
  live columns = [
    data_table.column("number", "#", width: 50, numeric: true),
    data_table.column("date", "Date", width: 112),
    data_table.column("result", "Result", width: @result_width),
    data_table.column("opponent", "Opponent", width: 105),
    data_table.column("ground", "Ground", width: 150),
    data_table.column("crowd", "Crowd", width: 85, numeric: true),
  ]
  live lines = List.filled_by(games.size, i => line_for(i + 1, games[i])).reversed()
  live table = data_table.table(@lines, line => "{line.number}", @columns, is_paged: false)

  <data_table.Table table={@table} label="Matches" cards={false} class="games">
    view cell(line, field) {
      match field {
        "date" => "{short_date(line.date)}"
        "result" => <b
          class.win={line.outcome == :win}
          class.defeat={line.outcome == :defeat}
          class.in-play={line.outcome is none}
        >
          {line.result}
        </b>
        "crowd" => if line.crowd is some(crowd) { "{crowd.with_commas()}" }
        else => "{@table.cell_text(line, field)}"
      }
    }
  </data_table.Table>
}
