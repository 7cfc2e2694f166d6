import ./model { SystemSeed }

const web = Entry { id: 3, name: "Web", ceiling: 10 }
const store = Entry { id: 0, name: "Store", ceiling: 20 }
const lookup = Call { caller: 3, callee: 0, percent: 50 }

test "a system reads back as it was saved" {
  system = System.of([web, store], [lookup]) else panic("it's sound")
  expect json.try_decode<System>(json.encode(system)) == system
  expect system.name_of(0) == "Store" and not system.has(1)
}

test "a system with a repeated id or call, a loose end or a loop can't be made or read" {
  cases: List<(Entries, Calls)> = [
    ([web, web], []),
    ([web, store], [lookup, Call { ..lookup, percent: 1 }]),
    ([web], [lookup]),
    ([store], [lookup]),
    ([web, store], [lookup, Call { caller: 0, callee: 3, percent: 1 }]),
  ]
  for (entries, calls) in cases {
    expect System.of(entries, calls) is none
    saved = "\{\"services\":{json.encode(entries)},\"calls\":{json.encode(calls)}}"
    expect json.try_decode<System>(saved) is none
  }
}

type Step = add | rename(u8, Bool) | remove(u8) | join(u8, u8) | part(u8, u8)

// The most calls in any route, by brute force. A loop gives more than any real route could have.
fn longest_route(calls: [Call]) -> Int {
  var depths = [0; 12]
  for _ in 0..13 {
    for call in calls {
      depths[call.callee] = max(depths[call.callee], depths[call.caller] + 1)
    }
  }

  depths.max() else 0
}

fn expect_route(names: [Text], system: System, added: Call) {
  calls =
    (system.calls + [added]).map(call => (system.name_of(call.caller), system.name_of(call.callee)))
  for i in 1..names.size { expect calls.has((names[i - 1], names[i])) }
}

fn try_call(edit system: System, call: Call) {
  before = copy system
  is_allowed = before.calls.size < 24
    and longest_route(before.calls + [call]) <= 4
    and before.calls.all(other => (other.caller, other.callee) != (call.caller, call.callee))
  system.add_call(call) catch refusal {
    expect not is_allowed and system == before
    if refusal is :looped_route(names) | :long_route(names) {
      expect_route(names, system, call)
      expect (refusal is :looped_route(_)) == (names.first() == names.last())
      expect names.size > if refusal is :looped_route(_) { 1 } else { 5 }
    }

    return
  }

  expect is_allowed and system.calls == before.calls + [call]
}

test "after any edits, a call is refused just when it breaks a rule, and the system reads back" (
  seed: SystemSeed,
  steps: [Step; 20],
) {
  var system = seed.system()
  for step in steps {
    ids = List.filled_by(256, i => system.entries[i % system.entries.size].id)
    size = system.entries.size
    match step {
      :add => system.add_service() catch _ { expect size == 12 }
      :rename(at, is_new) => system.rename(ids[at], if is_new { "new SERVICE" } else { "Web" })
      :remove(at) => system.remove_service(ids[at]) catch _ { expect size == 1 }
      :join(from, to) =>
        try_call(edit system, Call { caller: ids[from], callee: ids[to], percent: 7 })
      :part(from, to) => system.remove_call(ids[from], ids[to])
    }

    expect json.try_decode<System>(json.encode(system))?.named_apart() == system
  }
}

test "a service that takes a removed one's id has none of its calls, and is the newest" {
  var system = System.of([store, web], [lookup]) else panic("it's sound")
  system.remove_service(store.id)
  system.add_service()
  system.add_service()
  expect system.calls == []
    and system.entries == [
      web,
      Entry { id: store.id, name: "New service", ceiling: 1000 },
      Entry { id: 1, name: "New service 2", ceiling: 1000 },
    ]
}
