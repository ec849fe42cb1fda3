// Who did what to a file, and when. Entries are shown as they're stored, so keep out of them
// whatever the nurse or the staff mustn't see.
import json { Json }
import ./destination { Name }
import ./placement { Capacity }

pub data DestinationNamed { destination: Name }

pub type Event = opened(DestinationNamed) | withdrawn

pub Event is Json { tag = :member("type") }

pub data Entry is Json { at: Moment, by: Text, capacity: Capacity, event: Event }
