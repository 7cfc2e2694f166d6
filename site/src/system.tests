import ./calls { Call }

const web = Entry { id: 3, name: "Web", ceiling: 10 }
const store = Entry { id: 0, name: "Store", ceiling: 20 }
const lookup = Call { caller: 3, callee: 0, percent: 50 }

test "a system reads back as it was saved" {
  system = System.of([web, store], [lookup]) else panic("it's sound")
  expect json.try_decode<System>(json.encode(system)) == system
  expect system.name_of(0) == "Store" and not system.has(1)
}

test "a system with a repeated id or call, a loose end or a loop can't be made or read" {
  cases: List<(Entries, Calls)> = [
    ([web, web], []),
    ([web, store], [lookup, Call { ..lookup, percent: 1 }]),
    ([web], [lookup]),
    ([store], [lookup]),
    ([web, store], [lookup, Call { caller: 0, callee: 3, percent: 1 }]),
  ]
  for (entries, calls) in cases {
    expect System.of(entries, calls) is none
    saved = "\{\"services\":{json.encode(entries)},\"calls\":{json.encode(calls)}}"
    expect json.try_decode<System>(saved) is none
  }
}
