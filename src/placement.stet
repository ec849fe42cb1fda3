// One nurse's file. Only this module's methods change one, so its claims hold for every route.
import error
import server/store
import ./destination { Destination }

pub data Person { id: Text, name: Text }

// The part that someone plays in a file.
pub type Capacity = nurse | agent | verifier | employer | compliance

// Why a file can't be changed as asked. The case's name is the error's code.
pub table Refusal | message: error.Sentence {
  withdrawn       | "The nurse has withdrawn this file."
}

pub data Terms { destination: Destination }

pub type Placement {
  pub readonly nurse: Person,
  pub readonly terms: Terms,
  pub readonly is_withdrawn: Bool = false,
}
  // A file never passes to another nurse, and nothing changes once she has withdrawn.
  claim every method { @nurse == old @nurse }
  claim every method {
    if old @is_withdrawn { self == old self }
  }

pub Placement is store.Row

pub fn Placement.new(take nurse: Person, take destination: Destination) -> Placement {
  Placement { nurse, terms: Terms { destination } }
}

// This can't be refused, whatever stage the file has reached.
pub fn Placement.withdraw(edit self) {
  claim @is_withdrawn

  @is_withdrawn = true
}
