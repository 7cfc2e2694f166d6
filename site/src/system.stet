// The staging system as she describes it.
import fields
import json { Json }
import unicode
import ./calls {
  Call, Calls, Percent, ServiceId, are_routes_short, max_calls, max_services, routes_from,
  routes_stay_short,
}
import ./naming { are_named_apart, free_name, is_blank, mended_names, name_key }

pub const max_ceiling = 100_000

// In requests a second.
pub type Ceiling = Int where 1 <= it <= max_ceiling

// What she enters for a service.
pub data Entry { key id: ServiceId, name: Text, ceiling: Ceiling }

pub Entry is Json
pub Entry is fields.Fields

// The oldest comes first.
pub type Entries = List<Entry> where 1 <= it.size <= max_services

pub type System { pub readonly entries: Entries, pub readonly calls: Calls }
  claim are_ids_distinct(@entries)
  claim are_ends_listed(@calls, @entries)
  claim are_calls_distinct(@calls)
  claim are_routes_short(@calls)

pub System is Json { entries as "services" }

// Why an edit can't be made. Each Text is a name.
pub type Refusal =
  | bad_ceiling
  | bad_share
  | too_many_services
  | last_service
  | too_many_calls
  | repeated_call(caller: Text, callee: Text)
  | looped_route(List<Text>)
  | long_route(List<Text>)
  | aimed_at(service: Text, runs: List<Text>)

const new_entry = Entry { id: 0, name: "New service", ceiling: 1000 }

pub fn System.new() -> System { System { entries: [new_entry], calls: [] } }

pub fn System.of(entries: Entries, calls: Calls) -> System? {
  is_sound = are_ids_distinct(entries)
    and are_ends_listed(calls, entries)
    and are_calls_distinct(calls)
    and are_routes_short(calls)
  if is_sound { System { entries, calls } } else { none }
}

fn are_ids_distinct(entries: Entries) -> Bool {
  every later in 0..entries.size {
    every earlier in 0..later { entries[earlier].id != entries[later].id }
  }
}

fn are_ends_listed(calls: Calls, entries: Entries) -> Bool {
  calls.all(call => is_listed(call.caller, entries) and is_listed(call.callee, entries))
}

fn is_listed(id: ServiceId, entries: Entries) -> Bool { entries.any(entry => entry.id == id) }

fn are_calls_distinct(calls: Calls) -> Bool {
  every later in 0..calls.size {
    every earlier in 0..later {
      not calls[earlier].joins(calls[later].caller, calls[later].callee)
    }
  }
}

pub fn System.has(self, id: ServiceId) -> Bool { is_listed(id, @entries) }

pub fn System.name_of(self, id: ServiceId) -> Text { @entries[@position_of(id)].name }

fn System.position_of(self, id: ServiceId) -> Size {
  @entries.find_where(entry => entry.id == id) else panic("there's no such service")
}

pub fn System.names(self) -> List<Text> { @entries.map(entry => entry.name) }

// A new run is aimed at the service named Search, or else at the oldest.
pub fn System.usual_target(self) -> ServiceId {
  claim @has(result)

  (@entries.first_where(entry => name_key(entry.name) == name_key("Search")) else @entries[0]).id
}

pub fn System.named_apart(self) -> System {
  claim are_named_apart(result.names())
  claim result.calls == @calls and result.entries.size == @entries.size
  claim every i, entry in @entries {
    result.entries[i] == Entry { ..entry, name: result.entries[i].name }
  }

  claim if are_named_apart(@names()) and @names().all(name => not is_blank(name)) { result == self }

  names = mended_names(@names(), "service")
  System {
    ..self,
    entries: List.filled_by(@entries.size, i => Entry { ..@entries[i], name: names[i] }),
  }
}

pub fn System.add_service(edit self) {
  spec count = old @entries.size
  claim succeeds == (count < max_services) and @calls == old @calls
  claim @entries[..count] == old @entries
    and @entries.size == if succeeds { count + 1 } else { count }

  if @entries.size == max_services { fail Refusal.too_many_services }

  id = List.filled_by(max_services, id => id).first_where(id => not @has(id))
    else panic("there's an id for each service")
  @entries.push(Entry { ..new_entry, id, name: free_name(new_entry.name, @names(), @entries.size) })
}

// As with a run, a name that's taken gets a number, and a blank one is ignored.
pub fn System.rename(edit self, id: ServiceId, typed: Str) {
  spec trimmed = unicode.trim(typed)
  spec at = old @position_of(id)
  claim @calls == old @calls
  claim @entries
    == (old @entries).with_item_at(at, Entry { ..(old @entries)[at], name: @entries[at].name })
  claim if is_blank(trimmed) { self == old self }
  claim if not is_blank(trimmed) { @entries[at].name == free_name(trimmed, old @names(), at) }

  (position, wanted) = (@position_of(id), unicode.trim(typed))
  if not is_blank(wanted) {
    @entries[position].name = free_name(wanted, @names(), position)
  }
}

pub fn System.set_ceiling(edit self, id: ServiceId, ceiling: Ceiling) {
  claim @calls == old @calls and @entries.size == old @entries.size
  claim every i, entry in old @entries {
    @entries[i] == if entry.id == id { Entry { ..entry, ceiling } } else { entry }
  }

  position = @position_of(id)
  @entries[position].ceiling = ceiling
}

pub fn System.remove_service(edit self, id: ServiceId) {
  claim succeeds == (old @entries.size > 1)
  claim if succeeds {
    not @has(id)
      and @entries == (old @entries).without(old @position_of(id))
      and @calls == (old @calls).filter(call => call.caller != id and call.callee != id)
  } else {
    self == old self
  }

  if @entries.size == 1 { fail Refusal.last_service }

  position = @position_of(id)
  calls = @calls.filter(call => call.caller != id and call.callee != id)
  proof routes_stay_short(@calls, calls)
  @calls = calls
  _ = @entries.remove(position)
}

pub fn System.add_call(edit self, call: Call) {
  require @has(call.caller) and @has(call.callee)
  claim succeeds
    == (old @calls.size < max_calls
      and not old @has_call(call.caller, call.callee)
      and are_routes_short(old @calls + [call]))
  claim @entries == old @entries
  claim if succeeds { @calls == old @calls + [call] } else { @calls == old @calls }

  if @has_call(call.caller, call.callee) {
    fail Refusal.repeated_call(@name_of(call.caller), @name_of(call.callee))
  }

  if @calls.size == max_calls { fail Refusal.too_many_calls }

  calls = @calls + [call]
  if not are_routes_short(calls) { fail @bad_route(call) }
  @calls = calls
}

fn System.has_call(self, caller: ServiceId, callee: ServiceId) -> Bool {
  @calls.any(call => call.joins(caller, callee))
}

// The shortest loop that a call would make, or else the longest route.
fn System.bad_route(self, call: Call) -> Refusal {
  ways_back = routes_from(@calls, call.callee).filter(route => route.last() == call.caller)
  if ways_back.min_by(route => route.size) is some(route) {
    return :looped_route(([call.caller] + route).map(id => @name_of(id)))
  }

  calls = @calls + [call]
  routes = @entries.flat_map(entry => routes_from(calls, entry.id))
  longest = routes.min_by(route => -route.size) else panic("a system has a service")
  :long_route(longest.map(id => @name_of(id)))
}

pub fn System.set_share(edit self, caller: ServiceId, callee: ServiceId, percent: Percent) {
  claim @entries == old @entries and @calls.size == old @calls.size
  claim every i, call in old @calls {
    @calls[i] == if call.joins(caller, callee) { Call { caller, callee, percent } } else { call }
  }

  calls =
    @calls.map(call => if call.joins(caller, callee) { Call { ..call, percent } } else { call })
  proof routes_stay_short(@calls, calls)
  @calls = calls
}

pub fn System.remove_call(edit self, caller: ServiceId, callee: ServiceId) {
  claim @entries == old @entries
  claim every call: Call {
    @calls.has(call) == (old @calls.has(call) and not call.joins(caller, callee))
  }

  calls = @calls.filter(call => not call.joins(caller, callee))
  proof routes_stay_short(@calls, calls)
  @calls = calls
}
