// The options of any list in which she picks a service.
import ./planner

pub view ServiceOptions() {
  for entry in planner.system.entries { <option value={entry.id}>{entry.name}</option> }
}
