// Where each of a rule's scores is, among its runs.
part of scores

// Where the runs for a height begin, in the list of all of them.
pub spec fn first_run(height: Int) -> Int {
  claim result >= 0

  if height <= 0 { 0 } else { first_run(height - 1) + height }
}

// A run's score, this many steps up from its lowest.
pub spec fn Run.point(self, steps: Int) -> Int { @low + @step.abs() * steps }

pub spec fn Run.reaches(self, steps: Int) -> Bool { steps >= 0 and @point(steps) <= @high }

// How many steps up its run an outlook's score is. Of the rule's weights, that takes only a sign.
pub spec fn steps_up(seen: Outlook, step: Int, margin: Int, span: Int) -> Int {
  (least, most) = if seen.buried > 0 { (1, max(1, span + margin)) } else { (0, span) }
  if step < 0 { most - seen.hours.abs() } else { seen.hours.abs() - least }
}

// The outlook's run is in the list, and has its score.
pub spec fn is_listed(all: [Run], rule: Rule, span: Int, seen: Outlook) -> Bool {
  run = all.get(first_run(seen.height) + seen.buried) else return false
  steps = steps_up(seen, run.step, rule.margin, span)
  run.reaches(steps) and run.point(steps) == rule.weighed(seen) and run.low <= rule.weighed(seen)
}
