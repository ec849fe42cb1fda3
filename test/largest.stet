// Runs the largest file that the limits allow through the built server: 40 steps with the longest
// names, each of which requires all those before it, and 200 documents. Then it kills the server.
import exec
import json { Json }
import web
import ./driver { appoint, Destination, enter, on, put, start, Step, Worklist }

const step_count = 40
const copies_of_each = 5

data Stage { status: Text }
data File is Json { id: Text, status: Text, revision: Int, stages: List<Stage> }
data Item { advice: Text, apply_on: Text, apply_by: Text? }
data Plan is Json { first_day: Text, documents: List<Item> }

data Refusal is Json { error: Text }

fn refusal(api: web.Client, path: Url) -> Text {
  :response(response) = api.send(path, web.Request {}) else panic("the server didn't answer")
  json.decode<Refusal>(response.body).error
}

// Expects some of the plan's applications to go in sooner, and no more of them.
fn check_spare_days(api: web.Client, id: Str, not_before: Str) {
  usual = api.get_json<Plan>("/files/{id}/plan?not_before={not_before}").documents
  moved = api.get_json<Plan>("/files/{id}/plan?not_before={not_before}&spare_days=60").documents
  if moved.size != usual.size { panic("spare days changed the number of applications") }
  if moved.map(it => copy it.apply_on) >= usual.map(it => copy it.apply_on) {
    panic("spare days brought nothing forward")
  }
}

fn document_name(step: Int) -> Text { step.zero_pad(40) }

fn largest_destination() -> Destination {
  Destination {
    steps: List.filled_by(step_count, at => Step {
      document: document_name(at),
      requires: List.filled_by(at, earlier => document_name(earlier)),
      processing_days: 3_650,
      validity_days: 36_500,
      reusable: true,
    }),
  }
}

// Fills another file with copies that expire as its booking ends. The last step's first copy comes
// a few days into the booking, and its others are overdue.
fn check_late_documents(agent: web.Client) {
  nurse = enter("/join", "bea")
  id = agent.post_json<File>("/files", `{"nurse":"bea","destination":"far"}`).id
  (first_day, applied_on, due, last_day) = (on(2), on(5 - 3_650), on(5), on(20))
  window = json.object().put("first_day", first_day).put("last_day", last_day)
  put(agent, "/files/{id}/departure", window.finish())
  for at in 0..(step_count - 1) * copies_of_each {
    body = json.object()
      .put("document", document_name(at / copies_of_each))
      .put("applied_on", "2000-01-01")
      .object("issue", json.object().put("issued_on", "2000-01-01").put("expires_on", last_day))
    _ = agent.post_json<File>("/files/{id}/documents", body.finish())
  }

  record_last_step(agent, id, applied_on)
  plan = nurse.get_json<Plan>("/files/{id}/plan?spare_days=60")
  if plan.first_day != due { panic("the plan isn't for the rest of the booking") }

  for _ in 1..copies_of_each { record_last_step(agent, id, "2000-01-01") }
  [chase] = nurse.get_json<Worklist>("/worklist").items else panic("she hasn't just one task")
  if chase.runs_out.count(it => it.valid_through == last_day) != step_count - 1 {
    panic("the chase lacks a prerequisite")
  }
}

fn record_last_step(agent: web.Client, id: Str, applied_on: Str) {
  body = json.object().put("document", document_name(step_count - 1)).put("applied_on", applied_on)
  _ = agent.post_json<File>("/files/{id}/documents", body.finish())
}

fn main() {
  var server = start()
  (admin, nurse) = (enter("/login", "admin"), enter("/join", "ana"))
  agent = appoint(admin, "agnes", "agent")
  verifier = appoint(admin, "vera", "verifier")
  (employer, officer) = (appoint(admin, "emma", "employer"), appoint(admin, "cora", "compliance"))

  put(agent, "/destinations/far", json.encode(largest_destination()))
  id = agent.post_json<File>("/files", `{"nurse":"ana","destination":"far"}`).id

  // The first documents expire while the last are being processed, four centuries from now.
  if not nurse.get_json<Plan>("/files/{id}/plan").documents.any(it => it.advice == "renew") {
    panic("the plan has no renewal")
  }

  check_spare_days(nurse, id, "2020-01-01")
  for spare_days in [0, 60] {
    tasks =
      agent.get_json<Worklist>("/worklist?through=9999-12-31&spare_days={spare_days}&limit=200")
    if tasks.items.size < step_count { panic("the worklist lacks an application") }
  }

  latest_plan: Url = "/files/{id}/plan?not_before=9000-12-31"
  for at in 0..step_count * copies_of_each {
    // By then every document on file has expired, so the planner has them all to time.
    if at == 2 * step_count {
      plan = nurse.get_json<Plan>(latest_plan)
      if plan.first_day != "9000-12-31" { panic("there's no plan for the latest departure") }
      if plan.documents.count(it => it.apply_by is not none) != step_count {
        panic("a document has no deadline")
      }

      check_spare_days(nurse, id, "9000-12-31")
    }

    body = json.object()
      .put("document", document_name(at % step_count))
      .put("applied_on", "2020-01-01")
      .object("issue", json.object().put("issued_on", "2020-01-01"))
    _ = agent.post_json<File>("/files/{id}/documents", body.finish())
  }

  to_verify = verifier.get_json<Worklist>("/worklist?limit=200").items
  if to_verify.size != step_count * copies_of_each { panic("the worklist lacks a verification") }
  for number in 1..=to_verify.size {
    _ = verifier.post_json<File>("/files/{id}/documents/{number}/verify", `{}`)
  }

  pay = json.object().put("amount", 1_000_000_000_000).put("currency", "GBP").put("per", "year")
  contract = json.object().put("employer", "emma").object("pay", pay).put("months", 1_200)
  put(agent, "/files/{id}/contract", contract.put("workplace", "w".repeat(500)).finish())
  put(agent, "/files/{id}/departure", `{"first_day":"2100-01-01","last_day":"2100-12-31"}`)
  seen = json.object().put("revision", nurse.get_json<File>("/files/{id}").revision).finish()
  _ = verifier.post_json<File>("/files/{id}/sign", seen)
  _ = employer.post_json<File>("/files/{id}/sign", seen)
  _ = officer.post_json<File>("/files/{id}/sign", seen)
  _ = nurse.post_json<File>("/files/{id}/sign", seen)

  _ = exec.stop(server, :kill, 0s)
  server = start()
  if nurse.get_json<File>("/files/{id}").status != "cleared" { panic("the clearance is lost") }
  if not nurse.get_json<Plan>("/files/{id}/plan").documents.all(it => it.advice == "keep") {
    panic("a cleared file's plan has work in it")
  }

  if refusal(nurse, latest_plan) != "too_many_renewals" { panic("a full file's plan has no room") }

  check_late_documents(agent)

  // Under these steps every copy has run out, and the last step calls for all of the others.
  short_lived = largest_destination().steps.map(step => Step {
    ..step,
    validity_days: 1,
    needed_at_departure: step.document == document_name(step_count - 1),
  })

  put(agent, "/destinations/far", json.encode(Destination { steps: short_lived }))
  put(agent, "/files/{id}/destination", `{"destination":"far"}`)
  stages = employer.get_json<File>("/files/{id}").stages
  if stages.count(it => it.status == "needs_renewal") != step_count {
    panic("a stage that has run out doesn't need renewal")
  }

  if nurse.post_json<File>("/files/{id}/withdraw", `{}`).status != "withdrawn" {
    panic("she couldn't withdraw")
  }

  if not employer.get_json<File>("/files/{id}").stages.is_empty() {
    panic("her employer still has the stages")
  }

  if exec.stop(server, :term, 10s) is not :exited(0) { panic("the server didn't stop cleanly") }
}
