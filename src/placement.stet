// One nurse's file. Only this module's methods change one, so its claims hold for every route.
import error
import time { Date }
import server/store
import ./days { Span }
import ./destination { Destination, Name, Step }
import ./document { Document, Issue, Review }
import ./terms { Contract, Person, Terms, Window }
import ./validity { Certificate }

pub const max_documents = 200

// The part that someone plays in a file.
pub type Capacity = nurse | agent | verifier | employer | compliance

const signing_order: [Capacity; 4] = [:verifier, :employer, :compliance, :nurse]

pub data Signature { by: Person, capacity: Capacity, revision: Int }

// Why a file can't be changed as asked. The case's name is the error's code.
pub table Refusal    | status: u16 | message: error.Sentence {
  withdrawn          | 409         | "The nurse has withdrawn this file."
  own_employer       | 400         | "A nurse can't be her own employer."
  not_a_step         | 400         | "The destination has no step for that document."
  in_the_future      | 400         | "That date hasn't come yet."
  in_the_past        | 400         | "That date has passed."
  issued_too_early   | 400         | "A document can't be issued before it's applied for."
  too_many_documents | 409         | "The file has no room for another document."
  no_such_document   | 404         | "The file has no document with that number."
  already_issued     | 409         | "That document's issue is already recorded."
  not_issued         | 409         | "That document hasn't been issued yet."
  rejected           | 409         | "That document was rejected, so record it again."
  own_work           | 409         | "You recorded that document or its issue, so someone else has to verify it."
  outdated           | 409         | "That isn't the file's current revision, so read it again."
  out_of_turn        | 409         | "The verifier, the employer, compliance and the nurse sign in that order."
  same_signer        | 409         | "Each signature has to be another person's."
  no_contract        | 409         | "The file has no contract yet."
  no_departure       | 409         | "The file has no departure window yet."
  window_passed      | 409         | "The departure window has passed."
  rules_changed      | 409         | "The destination's rules have changed, so set the destination again."
  not_valid          | 409         | "A document isn't verified, or isn't valid on a day that it's needed."
}

pub type Placement {
  pub readonly nurse: Person,
  pub readonly terms: Terms,
  pub readonly documents: List<Document> = [],  // numbered from 1, and never removed
  pub readonly revision: Int = 1,               // goes up whenever everyone has to sign afresh
  pub readonly signatures: List<Signature> = [],
  pub readonly is_withdrawn: Bool = false,
}
  // Four different people sign in turn: a verifier, the contract's employer, compliance, the nurse.
  claim @signatures.size <= 4
  claim every turn, signature in @signatures {
    signature.capacity == signing_order[turn]
      and signature.revision == @revision
      and (signature.by.id == @nurse.id) == (turn == 3)
      and (turn != 1 or @terms.contract?.employer.id == signature.by.id)
  }
  // allow(slow-guard): there are at most four.
  claim every turn in 0..@signatures.size {
    every earlier in 0..turn { @signatures[earlier].by.id != @signatures[turn].by.id }
  }

  // No signature stands without documents that are valid for the departure. A stored file has no
  // date, so this asks about the last day, and `signatures_cover_days_left` about the others.
  claim @signatures.is_empty()
    or (@terms.departure is some(window)
      and has_valid_documents(@terms, @documents, window.last_day))

  // No signature outlives the terms that it was for, and no revision's number is used twice.
  claim every method { @revision >= old @revision }
  claim every method {
    if @terms != old @terms { @signatures.is_empty() and @revision > old @revision }
  }

  // Only these set the terms, and only `sign` adds a signature.
  claim every method except [set_destination, set_contract, book_departure, set_terms] {
    @terms == old @terms
  }
  claim every method except [sign] { @signatures == old @signatures or @signatures.is_empty() }

  // No document is removed, an issued one's dates never change, and a rejected one stays rejected.
  claim every method { document.keeps_records(old @documents, @documents) }

  // A file never passes to another nurse, and nothing changes once she has withdrawn.
  claim every method { @nurse == old @nurse }
  claim every method {
    if old @is_withdrawn { self == old self }
  }

pub Placement is store.Row

fn has_valid_documents(terms: Terms, documents: [Document], today: Date) -> Bool {
  claim result == can_still_leave(terms, documents, today)

  window = terms.departure else return false
  held = document.cleared(terms.destination, documents)
  validity.can_depart(terms.destination.steps, held, window.days_left(today))
}

// One copy is valid on each day on which she can still leave, and for the margin after that day.
// Once the window has passed, its last day is the only one that counts.
pub spec fn covers_days_left(step: Step, held: [Certificate], window: Span, today: Int) -> Bool {
  any one in held {
    one.document == step.document and every day in window.first..=window.last {
      if day >= today or day == window.last {
        one.issued <= day and day + step.margin_days <= one.expires
      }
    }
  }
}

spec fn can_still_leave(terms: Terms, documents: [Document], today: Date) -> Bool {
  held = document.cleared(terms.destination, documents)
  terms.departure is some(window) and every step in terms.destination.steps {
    if step.needed_at_departure {
      covers_days_left(step, held, window.span(), today.day_number())
    }
  }
}

// `record_issue` refuses a date that hasn't come, so no issue is later than today unless the clock
// was set back.
pub proof fn signatures_cover_days_left(file: Placement, today: Date) {
  require every one in file.documents { (one.issue?.issued_on else today) <= today }
  claim file.signatures.is_empty() or can_still_leave(file.terms, file.documents, today)
}

pub fn Placement.new(take nurse: Person, take destination: Destination) -> Placement {
  claim result.signatures.is_empty() and result.documents.is_empty() and not result.is_withdrawn

  Placement { nurse, terms: Terms { destination } }
}

// This also takes up new rules for the same destination. The contract and the window were for one
// place, so they don't move to another.
pub fn Placement.set_destination(edit self, destination: Destination) {
  claim @documents == old @documents
  claim succeeds == not @is_withdrawn
  claim if succeeds { @terms.destination == destination }

  is_same_place = destination.name == @terms.destination.name
  @set_terms(if is_same_place { Terms { ..@terms, destination } } else { Terms { destination } })
}

pub fn Placement.set_contract(edit self, contract: Contract) {
  claim succeeds == (not @is_withdrawn and contract.employer.id != @nurse.id)
  claim if succeeds { @terms.contract == some(contract) }

  if contract.employer.id == @nurse.id { fail Refusal.own_employer }

  @set_terms(Terms { ..@terms, contract })
}

pub fn Placement.is_employer(self, member_id: Str) -> Bool {
  @terms.contract is some(contract) and contract.employer.id == member_id
}

pub fn Placement.book_departure(edit self, window: Window, today: Date) {
  claim succeeds == (not @is_withdrawn and today <= window.first_day)
  claim if succeeds { @terms.departure == some(window) }

  if window.first_day < today { fail Refusal.in_the_past }

  @set_terms(Terms { ..@terms, departure: window })
}

// `rules` is the destination as the agency has it today. Returns the new document's number.
pub fn Placement.record_application(
  edit self,
  name: Name,
  applied_on: Date,
  recorded_by: Text,
  rules: Destination,
  today: Date,
) -> Int {
  claim succeeds
    == (not @is_withdrawn
      and applied_on <= today
      and old @documents.size < max_documents
      and any step in @terms.destination.steps { step.document == name })

  // It starts out unverified, and can only be reused if this destination says so today, or did
  // before it dropped the step.
  claim if succeeds {
    applied_on <= today and result == @documents.size and any step in @terms.destination.steps {
      step.document == name
        and @documents
          == old @documents + [
            Document {
              name,
              obtained_for: @terms.destination.name,
              is_reusable: rules.step_for(name)?.reusable else step.reusable,
              applied_on,
              recorded_by,
            },
          ]
    }
  }

  @check_open()
  step = @terms.destination.step_for(name) else fail Refusal.not_a_step
  if applied_on > today { fail Refusal.in_the_future }
  if @documents.size >= max_documents { fail Refusal.too_many_documents }

  obtained_for = @terms.destination.name
  is_reusable = rules.step_for(name)?.reusable else step.reusable
  added = Document { name, obtained_for, is_reusable, applied_on, recorded_by }
  @set_documents(@documents + [added], today)
  @documents.size
}

// A document's dates are fixed from here on, so they're the ones that a verifier has seen.
pub fn Placement.record_issue(edit self, number: Int, issue: Issue, today: Date) {
  claim succeeds
    == (not @is_withdrawn
      and 1 <= number <= @documents.size
      and (old @documents).get(number - 1) is some(was)
      and was.issue is none
      and was.review is not :rejected
      and was.applied_on <= issue.issued_on <= today)
  claim if succeeds {
    issue.issued_on <= today and @documents.get(number - 1)?.issue == some(issue)
  }

  claim @documents.size == old @documents.size and every at, earlier in old @documents {
    @documents[at].review == earlier.review and (at == number - 1 or @documents[at] == earlier)
  }

  @check_open()
  at = @position_of(number)
  if @documents[at].review is :rejected { fail Refusal.rejected }
  if @documents[at].issue is not none { fail Refusal.already_issued }
  if issue.issued_on < @documents[at].applied_on { fail Refusal.issued_too_early }
  if issue.issued_on > today { fail Refusal.in_the_future }

  @replace_document(at, Document { ..@documents[at], issue }, today)
}

// The document with this number has the verdict, and the others are as they were.
spec fn Placement.is_review_of(self, was: Placement, number: Int, verdict: Review) -> Bool {
  1 <= number <= was.documents.size
    and @documents.size == was.documents.size
    and every at, earlier in was.documents {
      if at == number - 1 {
        @documents[at].review == verdict and @documents[at].issue == earlier.issue
      } else {
        @documents[at] == earlier
      }
    }
}

pub fn Placement.verify(edit self, number: Int, verifier_id: Str, today: Date) {
  claim succeeds
    == (not @is_withdrawn
      and 1 <= number <= @documents.size
      and (old @documents).get(number - 1) is some(was)
      and was.issue is some(issue)
      and was.review is not :rejected
      and was.recorded_by != verifier_id
      and issue.recorded_by != verifier_id)
  claim if succeeds { @is_review_of(old self, number, :verified) }

  @check_verification(number, verifier_id)
  at = @position_of(number)
  @replace_document(at, Document { ..@documents[at], review: :verified }, today)
}

// Fails as `verify` would.
pub fn Placement.check_verification(self, number: Int, verifier_id: Str) {
  @check_open()
  at = @position_of(number)
  if @documents[at].review is :rejected { fail Refusal.rejected }
  issue = @documents[at].issue else fail Refusal.not_issued
  if @documents[at].recorded_by == verifier_id or issue.recorded_by == verifier_id {
    fail Refusal.own_work
  }
}

// This works on a verified document too, as when it turns out to be forged.
pub fn Placement.reject(edit self, number: Int, today: Date) {
  claim succeeds == (not @is_withdrawn and 1 <= number <= @documents.size)
  claim if succeeds { @is_review_of(old self, number, :rejected) }

  // The signatures stay if, and only if, she can still leave without it.
  claim if succeeds {
    @signatures == if can_still_leave(@terms, @documents, today) { old @signatures } else { [] }
  }

  @check_open()
  at = @position_of(number)
  @replace_document(at, Document { ..@documents[at], review: :rejected }, today)
}

// Returns none once the nurse has approved.
pub fn Placement.next_signer(self) -> Capacity? { signing_order.get(@signatures.size) }

// All that a signature needs, whoever gives it.
pub spec fn Placement.can_be_signed(self, revision: Int, rules: Destination, today: Date) -> Bool {
  not @is_withdrawn
    and revision == @revision
    and @terms.contract is not none
    and @terms.destination == rules
    and can_still_leave(@terms, @documents, today)
    and @terms.departure is some(window)
    and today <= window.last_day
}

// It's this person's turn, and they haven't signed in another capacity.
pub spec fn Placement.awaits(self, id: Str, capacity: Capacity) -> Bool {
  (every earlier in @signatures { earlier.by.id != id }) and match @signatures.size {
    0 => capacity is :verifier and id != @nurse.id
    1 => capacity is :employer and id != @nurse.id and @terms.contract?.employer.id == id
    2 => capacity is :compliance and id != @nurse.id
    3 => capacity is :nurse and id == @nurse.id
    else => false
  }
}

// `rules` is the destination as the agency has it today.
pub fn Placement.sign(edit self, signature: Signature, rules: Destination, today: Date) {
  claim succeeds
    == ((old self).can_be_signed(signature.revision, rules, today)
      and (old self).awaits(signature.by.id, signature.capacity))
  claim @signatures == if succeeds { old @signatures + [signature] } else { old @signatures }

  @check_open()
  if signature.revision != @revision { fail Refusal.outdated }
  @check_signer(signature.by.id, signature.capacity, rules, today)

  @signatures.push(signature)
}

// Fails as `sign` would for someone who has read the current revision.
pub fn Placement.check_signer(self, id: Str, capacity: Capacity, rules: Destination, today: Date) {
  claim succeeds == (@can_be_signed(@revision, rules, today) and @awaits(id, capacity))

  @check_open()
  if @terms.contract is none { fail Refusal.no_contract }
  window = @terms.departure else fail Refusal.no_departure
  if window.last_day < today { fail Refusal.window_passed }
  if @terms.destination != rules { fail Refusal.rules_changed }
  if not @is_turn_of(id, capacity) { fail Refusal.out_of_turn }
  if @signatures.any(earlier => earlier.by.id == id) { fail Refusal.same_signer }
  if not has_valid_documents(@terms, @documents, today) { fail Refusal.not_valid }
}

fn Placement.is_turn_of(self, id: Str, capacity: Capacity) -> Bool {
  @next_signer() == some(capacity)
    and (capacity is :nurse) == (id == @nurse.id)
    and (capacity is not :employer or @is_employer(id))
}

pub type Status = open | cleared | rules_changed | window_passed | withdrawn

pub fn Placement.status(self, rules: Destination, today: Date) -> Status {
  // Nobody is told that a file is cleared without the nurse's consent to it as it stands, or with
  // documents that wouldn't get her there.
  claim if result is :cleared {
    not @is_withdrawn
      and @signatures.size == 4
      and @signatures[3].by.id == @nurse.id
      and @signatures[3].revision == @revision
      and @terms.destination == rules
      and @terms.departure is some(window)
      and today <= window.last_day
      and can_still_leave(@terms, @documents, window.last_day)
  }

  // Nor is a file held back once she has approved it, or shown as anything else once she withdraws.
  claim if @signatures.size == 4 and @can_be_signed(@revision, rules, today) { result is :cleared }
  claim (result is :withdrawn) == @is_withdrawn

  if @is_withdrawn { return :withdrawn }
  if @terms.departure is some(window) and window.last_day < today { return :window_passed }
  if @terms.destination != rules { return :rules_changed }
  if @next_signer() is none { :cleared } else { :open }
}

// This can't be refused, whatever stage the file has reached.
pub fn Placement.withdraw(edit self) {
  claim @is_withdrawn

  @is_withdrawn = true
}

fn Placement.set_terms(edit self, take new: Terms) {
  @check_open()
  if new == @terms { return }

  @start_signing_again()
  @terms = new
}

fn Placement.replace_document(edit self, at: Size, take new: Document, today: Date) {
  require not @is_withdrawn, at < @documents.size
  proved require document.keeps_records([@documents[at]], [new])

  var documents = copy @documents
  documents[at] = new
  @set_documents(documents, today)
}

fn Placement.set_documents(edit self, take new: List<Document>, today: Date) {
  require not @is_withdrawn
  proved require document.keeps_records(@documents, new)

  if not @signatures.is_empty() and not has_valid_documents(@terms, new, today) {
    @start_signing_again()
  }

  @documents = new
}

fn Placement.start_signing_again(edit self) {
  require not @is_withdrawn

  @signatures.clear()
  @revision += 1
}

fn Placement.check_open(self) {
  if @is_withdrawn { fail Refusal.withdrawn }
}

fn Placement.position_of(self, number: Int) -> Size {
  if not (1 <= number <= @documents.size) { fail Refusal.no_such_document }
  number - 1
}
