// Color means a clash, so the style sheets and the views may use it for nothing else.
import colors
import palette

// These take whole folders, so that a new file is checked too.
const theme: Str = embed "../style.css"
const style_files = embed "../styles/"
const source_files = embed "../src/"

// These are only drawn for a clash. The list of clashes, for one, is there without any.
const clash_marks: List<Text> = [
  ".clash-band", ".clash-card h3", ".clash-line", ".clash-link", ".clash-part", ".clash-reading",
]

const clash_variables: List<Text> = ["--clash", "--clash-wash"]

// These have no color but that of their arguments. Any other has to be a gray that can be read.
const plain_functions: List<Text> = [
  "calc", "clamp", "light-dark", "linear-gradient", "max", "min", "minmax", "polygon", "repeat",
]

// The browser chooses these, and they usually aren't gray.
const system_colors: List<Text> = [
  "accentcolor", "activetext", "highlight", "linktext", "mark", "selecteditem", "visitedtext",
]

fn styles() -> Text {
  var all: Text = theme
  for (_, bytes) in style_files { all.add(bytes.utf8_lossy()) }
  for (name, bytes) in source_files {
    if name.ends_with(".css") { all.add(bytes.utf8_lossy()) }
  }

  all
}

data Declaration { selector: Text, property: Text, value: Text }

fn without_comments(sheet: Str) -> Text {
  (before, some(rest)) = sheet.cut_text("/*") else return sheet
  "{before} {without_comments(rest.cut_text("*/").1 else "")}"
}

fn declarations(sheet: Str) -> List<Declaration> {
  var found = List<Declaration>(), selectors = List<Text>(), pending = ""
  for char in without_comments(sheet).lower_ascii().chars {
    if char is not '{' | ';' | '}' {
      pending.push_char(char)
      continue
    }

    if char == '{' {
      selectors.push(pending.trim())
    } else if selectors.last() is some(selector) and pending.cut(':') is (property, some(value)) {
      found.push(Declaration { selector, property: property.trim(), value: value.trim() })
    }

    if char == '}' { _ = selectors.pop() }
    pending.clear()
  }

  found
}

// A value's words, apart from the names of plain functions. Any other call counts as one word.
fn terms(value: Str) -> List<Text> {
  var found: List<Text> = [""]
  for char in value.chars {
    edit term = found[found.size - 1]
    if char == '(' and (term.is_empty() or plain_functions.has(term)) {
      term.clear()
    } else if char is ' ' | '\n' | ',' | '/' | ')' and term.has('(') == term.has(')') {
      found.push("")
    } else {
      term.push_char(char)
    }
  }

  found
}

fn may_be_colored(term: Str, gray_variables: [Text]) -> Bool {
  if colors.parse(term) is some(color) {
    return color.red() != color.green() or color.green() != color.blue()
  }

  if gray_variables.any(name => term == "var({name})") { return false }
  term.has('(') or system_colors.has(term)
}

fn colored_declarations(sheet: Str) -> List<Declaration> {
  all = declarations(sheet)

  // A variable is checked where it's declared, so one that comes from Stet's look can't be used.
  // The view that sets --peak-fraction gives it a number.
  var gray_variables = all.map(it => it.property).filter(name => not clash_variables.has(name))
  gray_variables.push("--peak-fraction")
  all.filter(it => terms(it.value).any(term => may_be_colored(term, gray_variables)))
}

fn stray_colors(sheet: Str) -> List<Declaration> {
  colored_declarations(sheet)
    .filter(it => not clash_marks.has(it.selector) and not clash_variables.has(it.property))
}

test "everything but a clash's marks is a pure gray" { expect stray_colors(styles()) == [] }

test "each of a clash's marks has the clash's color, and no other" {
  colored = colored_declarations(styles())
  for name in clash_variables { expect colored.any(it => it.property == name) }
  for mark in clash_marks {
    values = colored.filter(it => it.selector == mark).map(it => it.value)
    expect values == ["var(--clash)"] or values == ["var(--clash-wash)"]
  }
}

// The look uses these unasked, as for an invalid field. Once they're declared here, they have to be
// gray like everything else.
test "each of the red, green and amber tones of Stet's look is replaced" {
  tones = palette.Role.all
    .filter(role => ["destructive", "success", "warning"].any(tone => role.name.starts_with(tone)))
    .map(role => role.variable())
  declared = declarations(theme).filter(it => it.selector == ":root").map(it => it.property)
  expect tones.has("--destructive") and tones.filter(tone => not declared.has(tone)) == []
}

test "a stray color is found however it's written" {
  value = each(
    "#f00",
    "#10101180",
    "tomato",
    "1px solid RED",
    "rgb(0 128 255)",
    "rgba(9, 9, 200, 0.5)",
    "hsl(210 50% 50%)",
    "oklch(0.6 0.2 30)",
    "rgb(var(--ink) 0 0)",
    "light-dark(#111111, teal)",
    "linear-gradient(to right, gray, rgb(0 0 99))",
    "color-mix(in srgb, gray, blue)",
    "sepia(1)",
    "url(flag.png)",
    "LinkText",
    "var(--clash)",
    "var(--destructive)",
    "var(--ink, red)",
  )
  expect stray_colors(":root \{ --ink: #111; --clash: red } a \{ color: {value} }").size == 1
}

test "a stray color is found wherever it's written" {
  sheet = each(
    `@media (width < 9rem) { a { fill: red; } }`,
    `a { fill: red; b { top: 0 } }`,
    `.clash-list h2 { color: var(--clash) }`,
    `.clash-part, .layer { fill: var(--clash) }`,
    `:root { --clash-free: green }`,
  )
  expect stray_colors(sheet).size == 1
}

test "a gray passes however it's written, and so does a comment" {
  expect stray_colors(`#bad { /* top: red; */ border-color: silver #999 rgb(9 9 9 / 50%) }`) == []
}

test "the views leave color to the style sheets" {
  placing: List<Text> = ["style.left", "style.width", "style.--peak-fraction"]
  var seen = Set<Text>()
  for (name, bytes) in source_files {
    if not name.ends_with(".stet") { continue }
    for word in bytes.utf8_lossy().words() {
      (attribute, some(_)) = word.cut('=') else continue
      if ["style", "color", "fill", "stroke", "filter", "src"].any(it => attribute.contains(it)) {
        _ = seen.add(attribute)
      }
    }
  }

  expect seen == Set.of(placing)
}
