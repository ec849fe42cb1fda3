// One nurse's file. Only this module's methods change one, so its claims hold for every route.
import error
import time { Date }
import server/store
import ./destination { Destination, Name }
import ./document { Document, Issue }
import ./terms { Contract, Person, Terms, Window }

pub const max_documents = 200

// The part that someone plays in a file.
pub type Capacity = nurse | agent | verifier | employer | compliance

// Why a file can't be changed as asked. The case's name is the error's code.
pub table Refusal    | status: u16 | message: error.Sentence {
  withdrawn          | 409         | "The nurse has withdrawn this file."
  own_employer       | 400         | "A nurse can't be her own employer."
  not_a_step         | 400         | "The destination has no step for that document."
  in_the_future      | 400         | "That date hasn't come yet."
  in_the_past        | 400         | "That date has passed."
  issued_too_early   | 400         | "A document can't be issued before it's applied for."
  too_many_documents | 409         | "The file has no room for another document."
  no_such_document   | 404         | "The file has no document with that number."
  already_issued     | 409         | "That document's issue is already recorded."
  not_issued         | 409         | "That document hasn't been issued yet."
  rejected           | 409         | "That document was rejected, so record it again."
}

pub type Placement {
  pub readonly nurse: Person,
  pub readonly terms: Terms,
  pub readonly documents: List<Document> = [],  // numbered from 1, and never removed
  pub readonly is_withdrawn: Bool = false,
}
  // A file never passes to another nurse, and nothing changes once she has withdrawn.
  claim every method { @nurse == old @nurse }
  claim every method {
    if old @is_withdrawn { self == old self }
  }

pub Placement is store.Row

pub fn Placement.new(take nurse: Person, take destination: Destination) -> Placement {
  Placement { nurse, terms: Terms { destination } }
}

// This also takes up new rules for the same destination. The contract and the window were for one
// place, so they don't move to another.
pub fn Placement.set_destination(edit self, destination: Destination) {
  claim @documents == old @documents
  claim if succeeds { @terms.destination == destination }

  is_same_place = destination.name == @terms.destination.name
  @set_terms(if is_same_place { Terms { ..@terms, destination } } else { Terms { destination } })
}

pub fn Placement.set_contract(edit self, contract: Contract) {
  claim if succeeds { @terms.contract == some(contract) }

  if contract.employer.id == @nurse.id { fail Refusal.own_employer }

  @set_terms(Terms { ..@terms, contract })
}

pub fn Placement.is_employer(self, member_id: Str) -> Bool {
  @terms.contract is some(contract) and contract.employer.id == member_id
}

pub fn Placement.book_departure(edit self, window: Window, today: Date) {
  if window.first_day < today { fail Refusal.in_the_past }

  @set_terms(Terms { ..@terms, departure: window })
}

// Returns the new document's number.
pub fn Placement.record_application(edit self, name: Name, applied_on: Date, today: Date) -> Int {
  @check_open()
  step = @terms.destination.step_for(name) else fail Refusal.not_a_step
  if applied_on > today { fail Refusal.in_the_future }
  if @documents.size >= max_documents { fail Refusal.too_many_documents }

  obtained_for = @terms.destination.name
  @documents.push(Document { name, obtained_for, is_reusable: step.reusable, applied_on })
  @documents.size
}

// A document's dates are fixed from here on, so they're the ones that a verifier has seen.
pub fn Placement.record_issue(edit self, number: Int, issue: Issue, today: Date) {
  @check_open()
  at = @position_of(number)
  if @documents[at].review is :rejected { fail Refusal.rejected }
  if @documents[at].issue is not none { fail Refusal.already_issued }
  if issue.issued_on < @documents[at].applied_on { fail Refusal.issued_too_early }
  if issue.issued_on > today { fail Refusal.in_the_future }

  @documents[at].issue = issue
}

pub fn Placement.verify(edit self, number: Int) {
  @check_open()
  at = @position_of(number)
  if @documents[at].review is :rejected { fail Refusal.rejected }
  if @documents[at].issue is none { fail Refusal.not_issued }

  @documents[at].review = :verified
}

// This works on a verified document too, as when it turns out to be forged.
pub fn Placement.reject(edit self, number: Int) {
  @check_open()
  at = @position_of(number)
  @documents[at].review = :rejected
}

// This can't be refused, whatever stage the file has reached.
pub fn Placement.withdraw(edit self) {
  claim @is_withdrawn

  @is_withdrawn = true
}

fn Placement.set_terms(edit self, take new: Terms) {
  @check_open()
  @terms = new
}

fn Placement.check_open(self) {
  if @is_withdrawn { fail Refusal.withdrawn }
}

fn Placement.position_of(self, number: Int) -> Size {
  if not (1 <= number <= @documents.size) { fail Refusal.no_such_document }
  number - 1
}
