// The staging system as she describes it.
import json { Json }
import ./calls { Calls, ServiceId, are_routes_short, max_services }
import ./naming { are_named_apart, is_blank, mended_names }

pub const max_ceiling = 100_000

// In requests a second.
pub type Ceiling = Int where 1 <= it <= max_ceiling

// What she enters for a service.
pub data Entry { key id: ServiceId, name: Text, ceiling: Ceiling }

pub Entry is Json

// The oldest comes first.
pub type Entries = List<Entry> where 1 <= it.size <= max_services

pub type System { pub readonly entries: Entries, pub readonly calls: Calls }
  claim are_ids_distinct(@entries)
  claim are_ends_listed(@calls, @entries)
  claim are_calls_distinct(@calls)
  claim are_routes_short(@calls)

pub System is Json { entries as "services" }

pub fn System.of(entries: Entries, calls: Calls) -> System? {
  is_sound = are_ids_distinct(entries)
    and are_ends_listed(calls, entries)
    and are_calls_distinct(calls)
    and are_routes_short(calls)
  if is_sound { System { entries, calls } } else { none }
}

fn are_ids_distinct(entries: Entries) -> Bool {
  every later in 0..entries.size {
    every earlier in 0..later { entries[earlier].id != entries[later].id }
  }
}

fn are_ends_listed(calls: Calls, entries: Entries) -> Bool {
  calls.all(call => is_listed(call.caller, entries) and is_listed(call.callee, entries))
}

fn is_listed(id: ServiceId, entries: Entries) -> Bool { entries.any(entry => entry.id == id) }

fn are_calls_distinct(calls: Calls) -> Bool {
  every later in 0..calls.size {
    every earlier in 0..later {
      not calls[earlier].joins(calls[later].caller, calls[later].callee)
    }
  }
}

pub fn System.has(self, id: ServiceId) -> Bool { is_listed(id, @entries) }

pub fn System.name_of(self, id: ServiceId) -> Text { @entries[@position_of(id)].name }

fn System.position_of(self, id: ServiceId) -> Size {
  @entries.find_where(entry => entry.id == id) else panic("there's no such service")
}

pub fn System.names(self) -> List<Text> { @entries.map(entry => entry.name) }

pub fn System.named_apart(self) -> System {
  claim are_named_apart(result.names())
  claim result.calls == @calls and result.entries.size == @entries.size
  claim every i, entry in @entries { result.entries[i] == Entry { ..entry, name: result.entries[i].name } }
  claim if are_named_apart(@names()) and @names().all(name => not is_blank(name)) { result == self }

  names = mended_names(@names(), "service")
  System { ..self, entries: List.filled_by(@entries.size, i => Entry { ..@entries[i], name: names[i] }) }
}
