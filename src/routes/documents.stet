// An agent records a document's application and its issue, and a verifier reviews it.
import json { Json }
import time { Date }
import server/http { Request, Response, SignedIn }
import server/verbs { Verbs }
import ../destination { Name }
import ../document { Issue }
import ../history { DocumentNumbered }
import ../state { database }
import ./changes { Actor }

pub fn add_routes(edit router: http.Router<Text>) {
  router.write("POST /files/:id/documents", record)
  router.write("POST /files/:id/documents/:number/issue", record_issue)
  router.write("POST /files/:id/documents/:number/verify", verify)
  router.write("POST /files/:id/documents/:number/reject", reject)
}

data NewIssue is Json { issued_on: Date, expires_on: Date? }
  where (expires_on else issued_on) >= issued_on, "can't expire before it's issued"

fn NewIssue.to_issue(self, actor: Actor) -> Issue {
  Issue { issued_on: @issued_on, expires_on: @expires_on, recorded_by: actor.person.id }
}

data NewDocument is Json { document: Name, applied_on: Date, issue: NewIssue? }

fn record(caller: SignedIn<Text>, request: Request, id: Str, new: NewDocument) -> Response {
  database.write(request, caller, (state, tx) => {
    changes.apply(edit state, edit tx, id, :prepare, (file, actor, stored) => {
      rules = stored.current_rules(file)
      number =
        file.record_application(new.document, new.applied_on, actor.person.id, rules, actor.today)
      if new.issue is some(issue) {
        file.record_issue(number, issue.to_issue(actor), actor.today)
      }

      :document_recorded(DocumentNumbered { number })
    })
  })
}

fn record_issue(
  caller: SignedIn<Text>,
  request: Request,
  id: Str,
  number: Int,
  new: NewIssue,
) -> Response {
  database.write(request, caller, (state, tx) => {
    changes.apply(edit state, edit tx, id, :prepare, (file, actor, _) => {
      file.record_issue(number, new.to_issue(actor), actor.today)
      :document_issued(DocumentNumbered { number })
    })
  })
}

fn verify(caller: SignedIn<Text>, request: Request, id: Str, number: Int) -> Response {
  database.write(request, caller, (state, tx) => {
    changes.apply(edit state, edit tx, id, :review, (file, actor, _) => {
      file.verify(number, actor.person.id, actor.today)
      :document_verified(DocumentNumbered { number })
    })
  })
}

fn reject(caller: SignedIn<Text>, request: Request, id: Str, number: Int) -> Response {
  database.write(request, caller, (state, tx) => {
    changes.apply(edit state, edit tx, id, :review, (file, actor, _) => {
      file.reject(number, actor.today)
      :document_rejected(DocumentNumbered { number })
    })
  })
}
