// How a stored file may change. `State.rules` holds every change to these. They call none of the
// code that routes use, so that a slip there can't loosen them.
import ./destination { Steps }
import ./document
import ./placement { Placement, Signature }
import ./state { Role }

pub data Author { id: Text, role: Role? }

// On her own file a nurse is only its nurse.
fn Author.works_on(self, file: Placement, role: Role) -> Bool {
  @role == some(role) and @id != file.nurse.id
}

// All of the rules below. `changes.save` requires this, without which their proofs take too long.
pub spec fn is_fair(was: Placement?, now: Placement, author: Author, current: Steps?) -> Bool {
  if was is some(old_file) {
    stays_hers(old_file, now)
      and is_withdrawn_by_nurse(now, author)
      and is_prepared_by_agent(old_file, now, author)
      and names_its_recorders(old_file, now, author)
      and takes_current_reusable(old_file, now, current)
      and is_reviewed_by_verifier(old_file, now, author)
      and is_verified_by_another(old_file, now, author)
      and is_signed_in_person(old_file, now, author)
      and needs_fresh_consent(old_file, now)
      and document.keeps_records(old_file.documents, now.documents)
  } else {
    is_opened_fairly(now, author)
  }
}

pub fn is_opened_fairly(file: Placement, author: Author) -> Bool {
  author.role is some(:agent)
    and file.terms.contract is none
    and file.terms.departure is none
    and file.documents.is_empty()
    and file.signatures.is_empty()
    and not file.is_withdrawn
}

pub fn stays_hers(was: Placement, now: Placement) -> Bool {
  now.nurse == was.nurse and not was.is_withdrawn
}

pub fn is_withdrawn_by_nurse(now: Placement, author: Author) -> Bool {
  not now.is_withdrawn or now.nurse.id == author.id
}

// Preparing a file is setting its terms, and recording a document or its issue.
pub fn is_prepared_by_agent(was: Placement, now: Placement, author: Author) -> Bool {
  author.works_on(was, :agent)
    or (now.terms == was.terms
      and now.documents.size == was.documents.size
      and every at, earlier in was.documents { now.documents[at].issue == earlier.issue })
}

// A new document, and a new issue, are in the name of whoever saves them.
pub fn names_its_recorders(was: Placement, now: Placement, author: Author) -> Bool {
  every at, later in now.documents {
    is_new = at >= was.documents.size
    had_issue = not is_new and was.documents[at].issue is not none
    (not is_new or later.recorded_by == author.id)
      and (had_issue or later.issue is none or later.issue?.recorded_by == author.id)
  }
}

// A new document is reusable just if its step is, among the `current` steps that the agency has for
// the file's destination. If they no longer have that step, the file's own decide.
pub fn takes_current_reusable(was: Placement, now: Placement, current: Steps?) -> Bool {
  every at, later in now.documents {
    at < was.documents.size
      or if current is some(steps) and steps.any(step => step.document == later.name) {
        steps.any(step => step.document == later.name and step.reusable == later.is_reusable)
      } else {
        now.terms.destination.steps.any(
          step => step.document == later.name and step.reusable == later.is_reusable
        )
      }
  }
}

pub fn is_reviewed_by_verifier(was: Placement, now: Placement, author: Author) -> Bool {
  author.works_on(was, :verifier) or every at, later in now.documents {
    later.review == if at < was.documents.size { was.documents[at].review } else { :pending }
  }
}

// Whoever verifies a document recorded neither it nor its issue.
pub fn is_verified_by_another(was: Placement, now: Placement, author: Author) -> Bool {
  every at, later in now.documents {
    later.review is not :verified
      or (at < was.documents.size and was.documents[at].review is :verified)
      or (later.recorded_by != author.id and later.issue?.recorded_by != author.id)
  }
}

// No signature outlives the terms that it was for, and no revision's number is used twice.
pub fn needs_fresh_consent(was: Placement, now: Placement) -> Bool {
  if now.terms == was.terms {
    now.revision >= was.revision
  } else {
    now.revision > was.revision and now.signatures.is_empty()
  }
}

// Each signature was already there, or is the author's own, in a role that they hold.
pub fn is_signed_in_person(was: Placement, now: Placement, author: Author) -> Bool {
  every turn, signature in now.signatures {
    (turn < was.signatures.size and was.signatures[turn] == signature)
      or author.may_give(signature, was)
  }
}

fn Author.may_give(self, signature: Signature, file: Placement) -> Bool {
  signature.by.id == @id and match signature.capacity {
    :verifier => @works_on(file, :verifier)
    :employer => @works_on(file, :employer)
    :compliance => @works_on(file, :compliance)
    :nurse => @id == file.nurse.id
    :agent => false
  }
}
