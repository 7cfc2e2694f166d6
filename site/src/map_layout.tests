import ./model { SystemSeed }

test "callers are above what they call, and no box covers another or an arrow" (seed: SystemSeed) {
  system = seed.system()
  layout = lay_out(system)
  expect layout.nodes.map(node => node.id).sorted()
    == system.entries.map(entry => entry.id).sorted()
  for i, node in layout.nodes {
    expect box_width / 2 < node.x < map_width - box_width / 2
    expect 0 < node.top < node.bottom < layout.height
    for other in layout.nodes[..i] {
      expect (node.x - other.x).abs() > box_width or other.bottom < node.top
    }
  }

  expect layout.arrows.map(arrow => arrow.call) == system.calls
  for arrow in layout.arrows {
    (start, end) = (arrow.points[0], arrow.points[arrow.points.size - 1])
    expect start.y < end.y
    for node in layout.nodes {
      touching = arrow.points.filter(
        point => (point.x - node.x).abs() <= box_width / 2 and node.top <= point.y <= node.bottom
      )
      expect touching.has(start) == (node.id == arrow.call.caller)
      expect touching.has(end) == (node.id == arrow.call.callee)
      expect touching.all(point => point == start or point == end)
    }
  }
}

test "a long name wraps between words if it can" {
  expect wrap("Storefront") == ["Storefront"]
  expect wrap("orders-read-replica 2") == ["orders-read-", "replica 2"]
  expect wrap("W".repeat(14)) == ["WWWWWW", "WWWWWW", "WW"]
}

test "a word of up to 15 lower-case letters stays whole, whatever is around it" {
  word = each("elasticsearch", "recommendations", "Recommendations", "m".repeat(15), "рекомендации")
  expect wrap(word) == [word]
  expect wrap("my {word} 2") == ["my", word, "2"]
  expect wrap("eu-{word}-{word}") == ["eu-", "{word}-", word]
  expect wrap("a db.{word}_v2") == ["a", "db.", word, "_v2"]
}

test "a word of more than 15 letters is split where it has to be" {
  expect wrap("m".repeat(16)) == ["mmmmmm", "mmmmmm", "mmmm"]
}

test "wrapping loses nothing but spaces, and only a whole word is too wide" (name: Text) {
  lines = wrap(name)
  expect lines.flat_map(line => unicode.words(line)).join("") == unicode.words(name).join("")
  for line in lines {
    expect not is_too_wide(line.trim()) or words_of(line.trim()).size == 1
  }
}
