// The days on which each document is needed as a prerequisite. They're gathered from the last step
// back, so that a step's own are all known when its turn comes.
import ./day_set { DaySet }
import ./days { Span }
import ./destination { Name, Step }

pub type Needs { spans: Map<Name, List<Span>> = Map() }

pub fn Needs.new() -> Needs { Needs {} }

// Copies of this step's document are processed on these days, so its prerequisites are needed then.
pub fn Needs.add(edit self, step: Step, processing: [Span]) {
  for document in step.requires { @spans.get_or_insert(document, []).extend(processing) }
}

pub fn Needs.days_for(self, step: Step) -> DaySet {
  if @spans.get(step.document) is some(spans) { DaySet.of(spans) } else { DaySet.of([]) }
}
