// A file's documents at a destination on one day, with what she could get from there on. It's
// worked out once, and the plan, its spare days, its deadlines and its tasks all share it.
import time { Date }
import ./attainable
import ./destination { Destination }
import ./document { Document }
import ./supply { Supply }
import ./validity { Certificate }

pub type Forecast {
  pub readonly destination: read Destination,
  pub readonly documents: [Document],
  pub readonly today: Date,
  pub readonly supplies: List<Supply>,
}
  // Each step has a supply, in order.
  claim @supplies.size == @destination.steps.size
    and every at, step in @destination.steps { @supplies[at].step == step }
  claim supply.are_ordered(@supplies)

  // No plan has a copy that the forecast missed.
  claim every copies: List<Certificate> {
    if attainable.can_have(copies, @destination, @documents, @today) {
      every source in @supplies {
        source.offers_all(copies)
          and source.keeps_all(copies, @destination.name, @documents, @today)
      }
    }
  }

pub fn Forecast.new(destination: Destination, documents: [Document], today: Date) -> Forecast {
  claim identical(result.destination, destination)
    and identical(result.documents, documents)
    and result.today == today

  Forecast { destination, documents, today, supplies: supply.list(destination, documents, today) }
}

pub spec fn Forecast.can_have(self, copies: [Certificate]) -> Bool {
  attainable.can_have(copies, @destination, @documents, @today)
}
