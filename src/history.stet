// Who did what to a file, and when. Entries are shown as they're stored, so keep out of them
// whatever the nurse or the staff mustn't see.
import json { Json }
import ./destination { Name }
import ./placement { Capacity }
import ./terms { Offer, Window }

pub data DestinationNamed { destination: Name }
pub data DocumentNumbered { number: Int }

pub type Event =
  | opened(DestinationNamed)
  | document_recorded(DocumentNumbered)
  | document_issued(DocumentNumbered)
  | document_verified(DocumentNumbered)
  | document_rejected(DocumentNumbered)
  | destination_set(DestinationNamed)
  | contract_set(Offer)
  | departure_booked(Window)
  | signed
  | withdrawn

pub Event is Json { tag = :member("type") }

// `revision` is the file's, after the event.
pub data Entry is Json { at: Moment, by: Text, capacity: Capacity, revision: Int, event: Event }
