// What a reply shows of a file. These types are apart from the stored ones, so that a field that's
// added there isn't sent by accident.
import json { Json }
import ../access { Opened }

type Status = open | withdrawn

pub data FileView is Json { id: Text, nurse: Text, destination: Text, status: Status }

pub fn file_view(id: Str, opened: Opened) -> FileView {
  file = opened.file
  FileView {
    id,
    nurse: file.nurse.name,
    destination: file.terms.destination.name,
    status: if file.is_withdrawn { :withdrawn } else { :open },
  }
}
