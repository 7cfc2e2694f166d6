// A clash's sentence names its service and its runs, so each needs a name of its own.
import unicode

pub const max_typed_length = 40

// Two names count as the same if they have the same key. A reader can't tell one kind of space from
// another, or one from several, and some characters don't show at all.
pub fn name_key(name: Str) -> Text {
  visible = unicode.split_where(name, unicode.is_default_ignorable).join("")
  unicode.name_key(unicode.words(visible).join(" "))
}

pub fn is_blank(name: Str) -> Bool { name_key(name).is_empty() }

pub fn or_unnamed(name: Str, noun: Str) -> Text {
  if is_blank(name) { "Unnamed {noun}" } else { name }
}

pub spec fn are_named_apart(names: [Text]) -> Bool {
  every later in 0..names.size {
    every earlier in 0..later { name_key(names[earlier]) != name_key(names[later]) }
  }
}

// Whether this is any of the names but the one at `index`.
pub fn is_taken(name: Str, names: [Text], index: Size) -> Bool {
  claim result
    == any other in 0..names.size { other != index and name_key(names[other]) == name_key(name) }

  key = name_key(name)
  for other, used in names {
    if other != index and name_key(used) == key { return true }
  }

  false
}

// A name to put at `index`, which is `wanted` with a number after it if that's taken.
pub fn free_name(wanted: Str, names: [Text], index: Size) -> Text {
  claim not is_taken(result, names, index)
  claim is_taken(wanted, names, index) or result == wanted
  claim result.starts_with(wanted)

  var name: Text = wanted, number = 1
  while is_taken(name, names, index) {
    number += 1
    name = "{wanted} {number}"
  }

  name
}

// A saved plan may have any names at all. Refusing it would lose the night, so this mends them.
pub fn mended_names(saved: [Text], noun: Str) -> List<Text> {
  claim result.size == saved.size and are_named_apart(result)
  claim if are_named_apart(saved) and saved.all(name => not is_blank(name)) { result == saved }

  var names: List<Text> = saved
  for index, name in saved {
    invariant every later in index..names.size { names[later] == saved[later] }
    invariant are_named_apart(names[..index])
    invariant if are_named_apart(saved) and saved.all(each => not is_blank(each)) { names == saved }

    if is_blank(name) or is_taken(name, names[..index], index) {
      names[index] = free_name(or_unnamed(name, noun), names, index)
    }
  }

  names
}
