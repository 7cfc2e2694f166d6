// The page's state: the plan, and what follows from it.
import storage
import ./clashes { find_clashes }
import ./sample { sample_plan }

live saved = storage.slot("plan", sample_plan)

pub live plan = @saved.value

pub live clashes = find_clashes(@plan.runs)
