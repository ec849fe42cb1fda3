// An agent sets the terms of a file: where the nurse goes, on what contract, and when.
import error
import json { Json }
import server/http { Request, Response, SignedIn }
import server/verbs { Verbs }
import ../access
import ../destination { Name }
import ../history { DestinationNamed }
import ../state { database }
import ../terms { Contract, Offer, Window }
import ./changes

pub fn add_routes(edit router: http.Router<Text>) {
  router.write("PUT /files/:id/destination", set_destination)

  // allow(mass-assignment): the agent sets every field of an offer.
  router.write("PUT /files/:id/contract", set_contract)

  // allow(mass-assignment): the agent sets both days of the window.
  router.write("PUT /files/:id/departure", book_departure)
}

data NewDestination is Json { destination: Name }

fn set_destination(
  caller: SignedIn<Text>,
  request: Request,
  id: Str,
  new: NewDestination,
) -> Response {
  database.write(request, caller, (state, tx) => {
    changes.apply(edit state, edit tx, id, :prepare, (file, _, stored) => {
      found = stored.destination(new.destination)
      file.set_destination(error.check_field("destination", found, "is unknown"))
      :destination_set(DestinationNamed { destination: new.destination })
    })
  })
}

fn set_contract(caller: SignedIn<Text>, request: Request, id: Str, offer: Offer) -> Response {
  database.write(request, caller, (state, tx) => {
    found = access.employer_named(state, tx, offer.employer)
    changes.apply(edit state, edit tx, id, :prepare, (file, _, _) => {
      employer = error.check_field("employer", found, "isn't an employer's name")
      contract = Contract {
        employer,
        pay: offer.pay,
        workplace: offer.workplace,
        months: offer.months,
      }

      file.set_contract(contract)
      :contract_set(contract.to_offer())
    })
  })
}

fn book_departure(caller: SignedIn<Text>, request: Request, id: Str, window: Window) -> Response {
  database.write(request, caller, (state, tx) => {
    changes.apply(edit state, edit tx, id, :prepare, (file, actor, _) => {
      file.book_departure(window, actor.today)
      :departure_booked(window)
    })
  })
}
