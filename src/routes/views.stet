// What a reply shows of a file. These types are apart from the stored ones, so that a field that's
// added there isn't sent by accident.
import format
import json { Json }
import time { Date }
import ../access { Opened }
import ../days
import ../destination { Destination }
import ../document { Document, Review }
import ../placement { Capacity, Placement, Status }
import ../stages { Stage }
import ../state { State }
import ../terms { Offer, Window }

pub data Summary is Json {
  id: Text,
  nurse: Text,
  destination: Text,
  status: Status,
  next_signer: Capacity?,
}

pub fn summary(state: State, id: Str, file: Placement, today: Date) -> Summary {
  summary_under(state.current_rules(file), id, file, today)
}

fn summary_under(rules: Destination, id: Str, file: Placement, today: Date) -> Summary {
  status = file.status(rules, today)
  Summary {
    id,
    nurse: file.nurse.name,
    destination: file.terms.destination.name,
    status,
    next_signer: if status is :open { file.next_signer() } else { none },
  }
}

data SignatureView { by: Text, capacity: Capacity }

pub data FileView is Json {
  summary: format.Flat<Summary>,
  revision: Int,
  contract: Offer?,
  departure: Window?,
  stages: List<StageView>,
  signatures: List<SignatureView>,
  documents: List<DocumentView>?,  // left out for an employer
}

pub fn file_view(rules: Destination, id: Str, opened: Opened, today: Date) -> FileView {
  claim (result.documents is none) == (opened.capacity is :employer)
  claim result.stages.size
    == if opened.capacity is :employer and opened.file.is_withdrawn {
      0
    } else {
      opened.file.terms.destination.steps.size
    }

  // The revision that a signer sends back stands for the contract that's shown with it.
  claim result.revision == opened.file.revision
  claim if opened.file.terms.contract is some(stored) {
    result.contract is some(shown)
      and shown.employer == stored.employer.name
      and shown.pay == stored.pay
      and shown.workplace == stored.workplace
      and shown.months == stored.months
  }

  file = opened.file
  FileView {
    summary: format.Flat(summary_under(rules, id, file, today)),
    revision: file.revision,
    contract: file.terms.contract?.to_offer(),
    departure: file.terms.departure,
    stages: if opened.sees_stages() { stages_of(file, today).map(stage_view) } else { [] },
    signatures: file.signatures.map(it => SignatureView { by: it.by.name, capacity: it.capacity }),
    documents: if opened.may(:read_details) { document_views(file.documents) } else { none },
  }
}

// Until a departure is booked, the stages say whether she could leave today.
pub fn stages_of(file: Placement, today: Date) -> List<Stage> {
  spec held = document.cleared(file.terms.destination, file.documents)
  claim every stage in result {
    if stage.step.needed_at_departure and file.terms.departure is some(booked) {
      (stage.standing is :cleared)
        == placement.covers_days_left(stage.step, held, booked.span(), today.day_number())
    }
  }

  window = file.terms.departure else Window { first_day: today, last_day: today }
  stages.list(file.terms.destination, file.documents, window.days_left(today), today.day_number())
}

data LapseView { document: Text, not_valid_on: Date }
data StageView { document: Text, status: Text, valid_through: Date?, lapse: LapseView? }

fn stage_view(stage: Stage) -> StageView {
  StageView {
    document: stage.step.document,
    status: match stage.standing {
      :waiting => "waiting"
      :blocked(_) => "blocked"
      :needs_renewal => "needs_renewal"
      :cleared => "cleared"
    },
    valid_through: if stage.last_valid_day is some(day) { days.end_date(day) } else { none },
    lapse: if stage.standing is :blocked(lapse) {
      LapseView { document: lapse.document, not_valid_on: days.date_of(lapse.day) }
    } else {
      none
    },
  }
}

data DocumentView {
  number: Int,
  document: Text,
  obtained_for: Text,
  applied_on: Date,
  issued_on: Date?,
  expires_on: Date?,
  review: Review,
}

fn document_views(documents: [Document]) -> List<DocumentView> {
  List.filled_by(documents.size, at => document_view(at + 1, documents[at]))
}

fn document_view(number: Int, document: Document) -> DocumentView {
  DocumentView {
    number,
    document: document.name,
    obtained_for: document.obtained_for,
    applied_on: document.applied_on,
    issued_on: document.issue?.issued_on,
    expires_on: document.issue?.expires_on,
    review: document.review,
  }
}
