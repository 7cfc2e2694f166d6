// Where the map puts each service's box and each call's arrow, for any system.
import unicode
import ./calls { Call, ServiceId, max_route_length, route_ends }
import ./system { Entry, System }

pub const map_width = 304
pub const box_width = 88
pub const line_width = box_width - 6
pub const line_height = 14

// The most letters of a word that's never split between lines.
const max_whole_word = 15

// The centers of the columns, and of the gutters between them.
const columns: List<Int> = [45, 152, 259]
const gutters: List<Int> = [98, 205]

// The ways to give columns to a row's services. Of two that are as good, the earlier is used.
const seatings: List<List<Size>> = [
  [1], [0], [2], [0, 2], [0, 1], [1, 2], [2, 0], [1, 0], [2, 1],
  [0, 1, 2], [0, 2, 1], [1, 0, 2], [1, 2, 0], [2, 0, 1], [2, 1, 0],
]

// `x` is its center, and `lines` are its name's.
pub data Node { key id: ServiceId, lines: List<Text>, x: Int, top: Int, bottom: Int }

pub data Point { x: Int, y: Int }
pub data Arrow { call: Call, points: List<Point>, label: Point }
pub data Layout { nodes: List<Node>, arrows: List<Arrow>, height: Int }

pub fn lay_out(system: System) -> Layout {
  nodes = place_nodes(system)
  var arrows = List<Arrow>()
  for call in system.calls {
    points = arrow_points(call, nodes, arrows)
    arrows.push(Arrow { call, points, label: label_point(points, arrows) })
  }

  Layout { nodes, arrows, height: nodes[nodes.size - 1].bottom + 1 }
}

// A service's level is the length of the longest route to it, so its callers' levels are all less.
// A level takes as many rows as it needs.
fn rows_of(system: System) -> List<List<Entry>> {
  var rows = List<List<Entry>>()
  for level in 0..=max_route_length {
    (is_reached, is_deeper) = (route_ends(system.calls, level), route_ends(system.calls, level + 1))
    entries = system.entries.filter(entry => is_reached[entry.id] and not is_deeper[entry.id])
    for row in entries.chunks(columns.size) { rows.push(row) }
  }

  rows
}

fn place_nodes(system: System) -> List<Node> {
  var nodes = List<Node>(), top = 1
  for row in rows_of(system) {
    seating = seatings
        .filter(seats => seats.size == row.size)
        .min_by(seats => slant(row, seats, system.calls, nodes))
      else panic("a row has 1 to 3 services")
    names = row.map(entry => wrap(entry.name))
    most_lines = names.map(lines => lines.size).max() else panic("no row is empty")

    // There's a line for the share too, and a margin.
    bottom = top + line_height * (most_lines + 1) + 8
    for i, entry in row {
      nodes.push(Node { id: entry.id, lines: names[i], x: columns[seating[i]], top, bottom })
    }

    // Many arrows need more room for their labels.
    crossing = system.calls.count(
      call => node_of(call.caller, nodes) is not none and node_of(call.callee, nodes) is none
    )
    top = bottom + max(46, 8 * crossing)
  }

  nodes
}

fn node_of(id: ServiceId, nodes: [Node]) -> Node? { nodes.first_where(node => node.id == id) }

// How far sideways the arrows to a row would go, in all.
fn slant(row: [Entry], seats: [Size], calls: [Call], above: [Node]) -> Int {
  var total = 0
  for call in calls {
    i = row.find_where(entry => entry.id == call.callee) else continue
    caller = node_of(call.caller, above) else panic("a caller is placed before what it calls")
    total += (caller.x - columns[seats[i]]).abs()
  }

  total
}

// An arrow that skips a row goes through an empty column or a gutter, and never behind a box.
fn arrow_points(call: Call, nodes: [Node], earlier: [Arrow]) -> List<Point> {
  from = node_of(call.caller, nodes) else panic("every service is placed")
  to = node_of(call.callee, nodes) else panic("every service is placed")
  var points: List<Point> = [Point { x: from.x, y: from.bottom }]
  for row in nodes {
    if not points[points.size - 1].y < row.top < to.top { continue }

    straight = from.x + (to.x - from.x) * (row.top - from.top) / (to.top - from.top)
    empty = columns.filter(x => not nodes.any(node => node.top == row.top and node.x == x))
    openings = (empty + copy gutters).flat_map(x => [x, x - 3, x + 3, x - 6, x + 6])
    x = openings.min_by(x => {
      (earlier.count(arrow => arrow.points.has(Point { x, y: row.top })), (x - straight).abs())
    }) else panic("there are always gutters")

    points.extend([Point { x, y: row.top }, Point { x, y: row.bottom }])
  }

  // A slanting arrow leaves and lands off center, to keep clear of the upright ones.
  points.push(Point { x: to.x, y: to.top })
  last = points.size - 1
  (leaving, landing) = ((points[1].x - from.x) / 5, (points[last - 1].x - to.x) / 5)
  points[0].x += leaving
  points[last].x += landing
  points
}

// The point of an arrow, between two rows, at which its label covers the fewest others.
fn label_point(points: [Point], earlier: [Arrow]) -> Point {
  var spots = List<Point>()
  for tenths in [5, 3, 7, 2, 8, 4, 6] {
    for ends in points.chunks(2) {
      (a, b) = (ends[0], ends[1])
      spots.push(Point { x: a.x + (b.x - a.x) * tenths / 10, y: a.y + (b.y - a.y) * tenths / 10 })
    }
  }

  spots.min_by(spot => earlier.count(arrow => do_labels_touch(spot, arrow.label)))
    else panic("an arrow has two ends")
}

fn do_labels_touch(a: Point, b: Point) -> Bool { (a.x - b.x).abs() < 32 and (a.y - b.y).abs() < 13 }

// SVG doesn't wrap text, so this breaks a name after a space or a hyphen, or else between pieces.
fn wrap(name: Str) -> List<Text> {
  var lines: List<Text> = [], line = ""
  for piece in unbroken_pieces(name) {
    while piece != " " and not line.is_empty() and is_too_wide("{line}{piece}") {
      at = line.bytes.find_last_where(byte => byte is ' ' | '-') else line.size - 1
      lines.push(line[..at + 1].trim())
      line = copy line[at + 1..]
    }

    line.add(piece)
  }

  lines + [line]
}

// Each ordinary word, with any hyphen that follows it, and each other character by itself.
fn unbroken_pieces(name: Str) -> List<Text> {
  words_of(name).flat_map(word => {
    letters = word.strip_suffix("-") else word
    if letters.char_count() <= max_whole_word { [word] } else { word.chars.map(char => "{char}") }
  })
}

// A word is a letter and the lower-case ones after it.
fn words_of(name: Str) -> List<Text> {
  var words = List<Text>(), is_in_word = false
  for char in name.chars {
    if is_in_word and (unicode.is_lower(char) or char == '-') {
      words[words.size - 1].push_char(char)
    } else {
      words.push("{char}")
    }

    is_in_word = unicode.is_letter(char)
  }

  words
}

// Only a line that's one whole word can be, and the map draws that narrower.
pub fn is_too_wide(line: Str) -> Bool { width_of(line) > line_width }

// A generous guess, in pixels.
fn width_of(text: Str) -> Int {
  var width = 0
  for char in text.chars {
    width += match char {
      ' ' | 'f' | 'i' | 'j' | 'l' | 'r' | 't' | '-' | '.' => 5
      'm' | 'w' | 'M' | 'W' => 13
      'a'..='z' | '0'..='9' => 8
      'A'..='Z' => 10
      else => 13
    }
  }

  width
}
