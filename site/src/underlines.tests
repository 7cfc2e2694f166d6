import test_tabs { css, open_tab }
import ./helpers {
  catalog_clash, choose_heavy, chosen, heavy, hours, open_with, other, sentences, underlined,
}
import ./run { Run }

with test_tabs

fn clocks(first: Int, last: Int) -> List<Text> {
  List.filled_by((last - first) / 5 + 1, i => night.clock(first + 5 * i))
}

test "the page opens with the later run of the first clash chosen" {
  tab = open_tab("/")
  expect chosen(tab) == ["Checkout rush"]
  expect tab.count(css(".layer.chosen")) == 5
}

test "choosing a run underlines every start at which it fits, in its own lane" {
  tab = open_with([heavy, other])
  expect underlined(tab) == []
  tab.click("Choose Other")
  expect underlined(tab) == clocks(0, 150) + clocks(250, 420)
  expect tab.count(css(".lane:nth-child(1) .underline")) == 0
  tab.click("Choose Heavy")
  expect underlined(tab) == clocks(50, 420)
}

test "a run that fits nowhere has no underlines" {
  tab = open_with([Run { ..heavy, peak: 760 }])
  expect tab.count(css(".lane.chosen")) == 1 and underlined(tab) == []
}

test "every underline takes the run out of its clash, and moves no other" {
  set_time_limit(120s)
  tab = open_tab("/")
  before = hours(tab)
  expect underlined(tab).size > 10
  for start in underlined(tab) {
    tab.click("Start at {start}")
    after = hours(tab)
    expect after[1].starts_with(start)
    expect after[0] == before[0] and after[2..] == before[2..]
    expect sentences(tab) == [catalog_clash]
  }
}

test "an underline is centered on the start that it stands for" {
  tab = choose_heavy([heavy])
  mark = tab.bounding_box("Start at 01:20")
  expect (mark.x + mark.width / 2.0 - tab.bounding_box(css(".run")).x).abs() < 1.0
}

// It's the only fit for two hours, so a step to either side is a clash.
test "a run whose left edge is dropped near either end of a lone underline lands on it" {
  set_time_limit(120s)
  tab = open_tab("/")
  tab.resize(each(390, 1024, 1920), 900)
  for across in [0.2, 0.8] {
    mark = tab.bounding_box("Start at 00:40")
    body = tab.bounding_box("Start of Checkout rush")
    (x, y) = (body.width / 2.0, body.height * 0.8)
    tab.point_at("Start of Checkout rush", x, y)
    tab.pointer_down()
    tab.point_at("Start of Checkout rush", x + mark.x + across * mark.width - body.x, y)
    tab.pointer_up()
    expect hours(tab)[1] == "00:40–01:50" and sentences(tab).size == 1
    tab.click("Undo")
  }
}
