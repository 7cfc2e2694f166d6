// The "Waits for" list: what it offers, a pick, a refusal, and the keys in it while it's closed.
import test_tabs { BrowserTab, css, open_tab }
import ./helpers {
  database_clash, heavy, hours, make_wait, names, open_in_chromium, open_with,
  open_with_spike_waiting, pick_from_more, picked, pull, sentences, slide, use_chromium, waits,
}
import ./night
import ./run { Run }
import ./sample { sample_plan }

with test_tabs

fn offered(tab: BrowserTab, run: Str) -> List<Text> {
  tab.click("Choose {run}")
  tab.texts(css("#waits-for option"))
}

test "a run that's made to wait moves to the other's end, and stays after it everywhere" {
  set_time_limit(120s)
  second = open_tab("/")
  tab = open_with_spike_waiting()
  expect hours(tab)[3] == "03:30–04:00" and sentences(tab) == [database_clash]
  expect waits(tab) == ["Search spike after Catalog crawl"]
  pick_from_more(tab, "Copy the schedule")
  expect (tab.copied() else "").lines()[3]
    == "03:30–04:00 Search spike: 1,100 req/s at Search, ramp 15 min, hold 0 min, after Catalog crawl"

  pull(tab, "Start of Search spike", minutes: -110)
  tab.pointer_up()
  tab.reload()
  for shown in [tab, second] {
    shown.click("Choose Search spike")
    expect hours(shown)[3] == "03:30–04:00" and picked(shown) == ["Catalog crawl"]
    expect waits(shown) == ["Search spike after Catalog crawl"]
  }
}

test "a wait that would pass morning is refused, says why, and changes nothing" {
  set_time_limit(120s)
  tab = open_in_chromium()
  before = hours(tab)
  make_wait(tab, "Browse soak", "Refund batch")
  expect tab.has_text(
    css(".toast"),
    "Browse soak can't wait for Refund batch. It would run 05:45–08:45, past 06:00.",
  )
  expect picked(tab) == ["Nothing"] and hours(tab) == before and waits(tab) == []
  expect tab.is_disabled("Undo") and tab.stored(:local, "plan") is none

  make_wait(tab, "Search spike", "Browse soak")
  tab.type("Waits for", "Refund batch")
  expect picked(tab) == ["Browse soak"] and waits(tab) == ["Search spike after Browse soak"]
}

test "the list of waits offers no run that would make a chain" {
  tab = open_with_spike_waiting()
  expect offered(tab, "Refund batch")
    == ["Nothing", "Browse soak", "Checkout rush", "Catalog crawl"]
  expect offered(tab, "Catalog crawl") == ["Nothing"]
}

test "picking Nothing frees a run where it is" {
  tab = open_with_spike_waiting()
  tab.type("Waits for", "Nothing")
  expect hours(tab)[3] == "03:30–04:00" and waits(tab) == []
  tab.press_in("Start of Search spike", "left")
  expect hours(tab)[3] == "03:25–03:55"
}

test "a letter that's pressed in the list picks from it, and isn't a shortcut" {
  set_time_limit(120s)
  tab = open_with_spike_waiting()
  use_chromium(tab)
  for key in ["n", "d", "delete"] { tab.press_in("Waits for", key) }
  expect picked(tab) == ["Nothing"] and names(tab).size == 5
}

test "arrows in the closed list are one change, and each works from the plan before the first" {
  set_time_limit(120s)
  tab = open_in_chromium()
  before = hours(tab)
  for start in ["01:15", "03:30", "02:10"] {
    tab.press_in("Waits for", "down")
    expect hours(tab)[1].starts_with(start)
  }

  expect waits(tab) == ["Checkout rush after Search spike"]
  tab.press("tab")
  tab.click("Undo")
  expect hours(tab) == before and waits(tab) == []

  tab.click("Choose Search spike")
  for key in ["down", "down", "down", "up", "up", "up", "enter"] { tab.press_in("Waits for", key) }
  expect hours(tab) == before and waits(tab) == [] and tab.is_disabled("Undo")
}

type ListKey = down | up | home | end

table ListEnding | key: Str | is_kept: Bool {
  entered        | "enter"  | true
  left           | "tab"    | true
  escaped        | "escape" | false
  undone         | "ctrl+z" | false
}

test "whatever keys lead to an option, only that option counts, as one change" (
  lane: u8,
  keys: [ListKey; 5],
  ending: ListEnding,
) {
  set_time_limit(120s)
  tab = open_tab("/")
  (runs, before) = (sample_plan.runs, hours(tab))
  index = Int(lane) % runs.size
  tab.click("Choose {runs[index].name}")

  var expected = copy before

  // Until a key has changed the list, Enter would open it.
  for pressed in [ListKey.down] + keys[..] {
    tab.press_in("Waits for", pressed.name)
    option = picked(tab)
    first = runs.first_where(run => option == [run.name])
    start = max(runs[index].start, first.map(run => run.end()) else 0)
    expected[index] = night.span(start, start + runs[index].duration())
    expect hours(tab) == expected and tab.stored(:local, "plan") is none
  }

  shown = waits(tab)
  tab.press(ending.key)
  is_changed = ending.is_kept and not shown.is_empty()
  expect (tab.stored(:local, "plan") is not none) == is_changed and tab.is_disabled("Redo")
  if is_changed {
    expect hours(tab) == expected and waits(tab) == shown
    tab.click("Undo")
  }

  tab.click("Choose {runs[index].name}")
  expect hours(tab) == before and picked(tab) == ["Nothing"] and tab.is_disabled("Undo")
}

// Load is chosen, and the focus is in its list. The last option is the first to end.
fn open_list_of_three() -> BrowserTab {
  runs = [("Load", 0), ("S", 300), ("S 1", 200), ("S 2", 100)].map(((name, start)) => Run {
    ..heavy,
    name,
    start,
  })

  tab = open_with(runs)
  tab.click("Choose Load")
  use_chromium(tab)
  tab.focus("Waits for")
  tab
}

test "letters, Right and the page keys in the closed list of waits are one change" {
  set_time_limit(120s)
  tab = open_list_of_three()
  keys = each("s s s", "right right right", "down pageup pagedown")
  for ending in ListEnding.all {
    for key in keys.words() { tab.press_in("Waits for", key) }
    expect hours(tab)[0] == "00:40–01:40" and picked(tab) == ["S 2"]
    tab.press(ending.key)

    // An open list would take this key for itself.
    if ending.is_kept { tab.press("ctrl+z") }
    expect hours(tab)[0] == "22:00–23:00" and picked(tab) == ["Nothing"] and tab.is_disabled("Undo")
    tab.reload()
    tab.click("Choose Load")
  }
}

test "a space in the middle of a name doesn't open the list of waits, or finish its keys" {
  set_time_limit(120s)
  tab = open_list_of_three()
  for key in ["s", "space", "2"] { tab.press(key) }
  expect hours(tab)[0] == "00:40–01:40" and picked(tab) == ["S 2"] and tab.is_disabled("Undo")
}

test "a pick from the open list is finished at once, and is a step apart from keys before it" {
  set_time_limit(120s)
  tab = open_list_of_three()
  opener = each("click", "space", "alt+down")
  tab.press("end")
  if opener == "click" { tab.click("Waits for") } else { tab.press(opener) }
  for key in ["up", "enter"] { tab.press(key) }
  expect hours(open_tab("/"))[0] == "02:20–03:20" and picked(tab) == ["S 1"]
  tab.click("Undo")
  expect hours(tab)[0] == "00:40–01:40" and picked(tab) == ["S 2"]
}

test "a key that reaches a refused option says why, and leaves the keys before it unfinished" {
  set_time_limit(120s)
  tab = open_in_chromium()
  for key in ["down", "end"] { tab.press_in("Waits for", key) }
  expect tab.has_text(css(".toast"), "Checkout rush can't wait for Refund batch.")
  expect hours(tab)[1] == "01:15–02:25" and picked(tab) == ["Browse soak"]
  tab.press("escape")
  expect hours(tab)[1] == "23:40–00:50" and picked(tab) == ["Nothing"] and tab.is_disabled("Undo")
}

test "a slide finishes the keys in the list, and is a change of its own" {
  set_time_limit(120s)
  tab = open_list_of_three()
  tab.press("end")
  slide(tab, :start, [240, 300])
  expect hours(tab)[0] != "00:40–01:40"
  tab.press("escape")
  tab.pointer_up()
  expect hours(open_tab("/"))[0] == "00:40–01:40" and picked(tab) == ["S 2"]
}
