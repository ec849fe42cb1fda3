// What a reply shows of a file. These types are apart from the stored ones, so that a field that's
// added there isn't sent by accident.
import format
import json { Json }
import time { Date }
import ../access { Opened }
import ../document { Document, Review }
import ../placement { Placement }

type Status = open | withdrawn

pub data Summary is Json { id: Text, nurse: Text, destination: Text, status: Status }

pub fn summary(id: Str, file: Placement) -> Summary {
  Summary {
    id,
    nurse: file.nurse.name,
    destination: file.terms.destination.name,
    status: if file.is_withdrawn { :withdrawn } else { :open },
  }
}

pub data FileView is Json {
  summary: format.Flat<Summary>,
  documents: List<DocumentView>?,  // left out for an employer
}

pub fn file_view(id: Str, opened: Opened) -> FileView {
  file = opened.file
  documents = List.filled_by(file.documents.size, at => document_view(at + 1, file.documents[at]))
  FileView {
    summary: format.Flat(summary(id, file)),
    documents: if opened.may(:read_details) { documents } else { none },
  }
}

data DocumentView {
  number: Int,
  document: Text,
  obtained_for: Text,
  applied_on: Date,
  issued_on: Date?,
  expires_on: Date?,
  review: Review,
}

fn document_view(number: Int, document: Document) -> DocumentView {
  DocumentView {
    number,
    document: document.name,
    obtained_for: document.obtained_for,
    applied_on: document.applied_on,
    issued_on: document.issue?.issued_on,
    expires_on: document.issue?.expires_on,
    review: document.review,
  }
}
