// Color means a clash, so the style sheets may use it for nothing else.
const theme: Str = embed "../style.css"
const editor: Str = embed "../styles/editor.css"
const frame: Str = embed "../styles/frame.css"
const lanes: Str = embed "../styles/lanes.css"
const narrow: Str = embed "../styles/narrow.css"
const sidebar: Str = embed "../styles/sidebar.css"
const timeline: Str = embed "../styles/timeline.css"

fn styles() -> Text {
  [theme, editor, frame, lanes, narrow, sidebar, timeline].join("\n")
}

test "every color but the clash's is a pure gray" {
  for line in styles().lines() {
    if line.trim().starts_with("--clash") { continue }
    for hex in line.split('#').list()[1..] {
      expect hex[0..2] == hex[2..4] and hex[2..4] == hex[4..6]
    }
  }
}

test "only the rules for a clash's marks use its color" {
  colored = styles().split('}').list().filter(rule => rule.contains("var(--clash"))
  expect not colored.is_empty()
  for rule in colored { expect rule.trim().starts_with(".clash-") }
}
