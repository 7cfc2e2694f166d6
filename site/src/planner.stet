// The page's state: the plan, and what follows from it.
import ./clashes { find_clashes }
import ./sample { sample_plan }

pub var plan = sample_plan

pub live clashes = find_clashes(@plan.runs)
