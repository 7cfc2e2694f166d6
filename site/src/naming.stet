// A clash's sentence names its runs, so each run needs a name of its own.
import unicode
import ./run { Run }

// Two names count as the same if they have the same key. A reader can't tell one kind of space from
// another, or one from several, and some characters don't show at all.
pub fn name_key(name: Str) -> Text {
  visible = unicode.split_where(name, unicode.is_default_ignorable).join("")
  unicode.name_key(unicode.words(visible).join(" "))
}

pub fn is_blank(name: Str) -> Bool { name_key(name).is_empty() }

pub fn or_unnamed(name: Str) -> Text {
  if is_blank(name) { "Unnamed run" } else { name }
}

pub spec fn are_named_apart(runs: [Run]) -> Bool {
  every later in 0..runs.size {
    every earlier in 0..later { name_key(runs[earlier].name) != name_key(runs[later].name) }
  }
}

// Whether any run but the one at `index` goes by this name.
pub fn is_taken(name: Str, runs: [Run], index: Size) -> Bool {
  claim result == any other in 0..runs.size {
    other != index and name_key(runs[other].name) == name_key(name)
  }

  key = name_key(name)
  for other, run in runs {
    if other != index and name_key(run.name) == key { return true }
  }

  false
}

// A name for the run at `index`, which is `wanted` with a number after it if that's taken.
pub fn free_name(wanted: Str, runs: [Run], index: Size) -> Text {
  claim not is_taken(result, runs, index)
  claim is_taken(wanted, runs, index) or result == wanted
  claim result.starts_with(wanted)

  var name: Text = wanted, number = 1
  while is_taken(name, runs, index) {
    number += 1
    name = "{wanted} {number}"
  }

  name
}
