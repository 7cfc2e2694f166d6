import json
import test_tabs { BrowserTab, open_blank_tab, role }
import ./helpers { heavy, hours, names, other }
import ./night
import ./plan { Plan }

with test_tabs

fn open_saved(text: Str) -> BrowserTab {
  tab = open_blank_tab()
  tab.store(:local, "plan", text)
  tab.visit("/")
  tab
}

fn says_unreadable(tab: BrowserTab) -> Bool {
  tab.texts(role(:alert)).any(text => text.contains("couldn't be read"))
}

test "she's told if the sample stands in for her plan, until she changes it" {
  unreadable = json.encode(Plan { runs: [heavy, other] }).replace("750", "1750")
  tab = open_saved(unreadable)
  expect names(tab).size == 5 and says_unreadable(tab)
  tab.click("Add a run")
  expect not says_unreadable(tab) and tab.stored(:local, "plan.unread") == unreadable
}

test "whatever is saved, the page shows it or says that it can't, and leaves it as it is" (
  at: u8,
  lost: u8,
) {
  whole = json.encode(Plan { runs: [heavy, other] })
  from = Int(at) % whole.size
  text = "{whole.first_bytes(from)}{whole[min(from + Int(lost) % 4, whole.size)..]}"
  tab = open_saved(text)
  if json.try_decode<Plan>(text) is some(saved) {
    expect hours(tab) == saved.runs.map(run => night.span(run.start, run.end()))
    expect not says_unreadable(tab)
  } else {
    expect says_unreadable(tab)
  }

  tab.reload()
  expect tab.stored(:local, "plan") == text
}
