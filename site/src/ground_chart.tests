import test_tabs { css, open_tab }
import ./history { all_games }
import ./league { Ground }
import ./reading { lines_listed }

with test_tabs

test "picking a ground, or a side, becomes a condition of every sentence" {
  tab = open_tab("/?team=corvale")
  for (control, words) in [("Saltings", " at Saltings"), ("Away", " away from home")] {
    tab.click(control)
    sentences = lines_listed(tab)
    expect not sentences.is_empty() and sentences.all(text => text.contains(words))
  }

  tab.press_in("Cliff Top", "enter")
  expect tab.texts(css(".picked")) == ["Corvale", "Cliff Top"]
  tab.press_in("Cliff Top", "enter")
  expect tab.texts(css(".picked")) == ["Corvale"]
}

test "with no club picked, a ground's ring counts each match once, for the home side" {
  tab = open_tab("/")
  hosted =
    all_games().filter(game => game.team == :glasshaven and game.is_home and game.season < 2001)
  wins = hosted.count(game => game.scored > game.conceded)
  defeats = hosted.count(game => game.scored < game.conceded)
  marker = "[aria-label='Kiln Street']"
  expect tab.attribute(css(marker), "data-tip")
    == "Kiln Street, Glasshaven: won {wins}, drew {154 - wins - defeats}, lost {defeats}"
  expect tab.attribute(css("{marker} .win"), "stroke-dasharray") == "{wins} 154"
  expect tab.attribute(css("{marker} .draw"), "stroke-dasharray") == "{154 - defeats} 154"
}

test "a ground that had closed, or hadn't opened, has no ring" {
  tab = open_tab("/?from=2001&to=2008")
  expect tab.texts(css(".unplayed")) == ["Beacon Park", "Kiln Street"]
  expect tab.count(css(".ring")) == 12
}

test "clearing the ground, or the seasons, leaves the other picks alone" {
  tab = open_tab("/?team=corvale&opponent=fennick&venue=home&from=2000&to=2009")
  tab.click("Clear ground")
  expect tab.texts(css(".picked")) == ["Corvale", "Fennick", "2000/01 to 2009/10"]
  tab.back()
  tab.click("Clear seasons")
  expect tab.texts(css(".picked")) == ["Corvale", "Fennick", "At home"]
}

test "with both clubs picked, only their own grounds have rings, which show the team's results" {
  tab = open_tab("/?team=corvale&opponent=brackwater&venue=home")
  visits = all_games().filter(game => game.team == :corvale and game.ground == :saltings)
  wins = visits.count(game => game.scored > game.conceded)
  defeats = visits.count(game => game.scored < game.conceded)
  expect tab.attribute(css("[aria-label=Saltings]"), "data-tip")
    == "Saltings, Brackwater: won {wins}, drew {visits.size - wins - defeats}, lost {defeats}"
  expect tab.texts(css(".marker:not(.unplayed)")) == ["Saltings", "Rook Lane"]
}

test "a click on the end of Kiln Street's name picks Kiln Street" {
  tab = open_tab("/")
  tab.point_at(css("[aria-label=Ground] > svg"), 254.0, 123.0)
  tab.pointer_down()
  tab.pointer_up()
  expect tab.texts(css(".picked")) == ["Kiln Street"]
}

test "the pointer is on a ground at every edge of its ring and every corner of its name" {
  set_time_limit(120s)
  tab = open_tab("/")
  chart = css("section[aria-label=Ground]")
  edges = [(0.05, 0.5), (0.95, 0.5), (0.5, 0.05), (0.5, 0.95)]
  corners = [(0.05, 0.2), (0.95, 0.2), (0.05, 0.8), (0.95, 0.8)]
  for ground in Ground.all {
    for (part, points) in [(".ring", edges), ("text", corners)] {
      shape = tab.bounding_box(css("[aria-label='{ground.title}'] {part}"))
      origin = tab.bounding_box(chart)
      for (across, down) in points {
        x = shape.x - origin.x + across * shape.width
        y = shape.y - origin.y + down * shape.height
        tab.point_at(chart, x, y)
        expect tab.texts(css(".marker:hover")) == ["{ground.title}"]
      }
    }
  }
}
