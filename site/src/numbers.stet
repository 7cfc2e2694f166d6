// Reading the numbers that she types.
import unicode

pub fn read_number(typed: Str) -> F64? { ungrouped(typed).to_float() }

pub fn read_whole(typed: Str) -> Int? { ungrouped(typed).to_int() }

// The page writes "1,500", so that has to read back. Any other comma stays, or "7,5" would be 75.
fn ungrouped(typed: Str) -> Text {
  text = unicode.trim(typed)
  groups = text.split(',').list()
  if groups[1..].all(group => group.cut('.').0.size == 3) { groups.join("") } else { text }
}

expect read_number(" -7.5 ") == -7.5
expect read_number("1,200.5") == 1200.5
expect read_number(each("7,5", "", "12x", "NaN")) is none
expect read_whole("100,000") == 100_000
expect read_whole(each("7.5", "7,5", "lots")) is none
