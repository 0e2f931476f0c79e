// The plan that's open.
import ./rules/plan { Plan }
import ./rules/sample
import ./rules/survey { Survey }

pub var current = Plan.of(sample.tour())
pub live report = Survey.of(@current)
