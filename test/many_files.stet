// Times an agent's worklist on the built server, with 1,000 open files on a 13-step route. Each
// step requires all those before it, which makes deadlines the slowest to find.
import exec
import json { Json }
import web
import ./driver { appoint, Destination, enter, on, put, start, Step, Worklist }

const file_count = 1_000
const step_count = 13
const page_size = 200

data File is Json { id: Text }

fn route() -> Destination {
  Destination {
    steps: List.filled_by(step_count, at => Step {
      document: "step-{at}",
      requires: List.filled_by(at, earlier => "step-{earlier}"),
      processing_days: 5 + at * 7 % 20,
      validity_days: 90 + at * 37 % 300,
      reusable: true,
    }),
  }
}

fn time_pages(agent: web.Client, spare_days: Int) {
  var seen = Set<Text>(), from = ""
  for page_number in 1..=3 {
    began = Clock.monotonic()
    page = agent.get_json<Worklist>(
      "/worklist?through=9999-12-31&spare_days={spare_days}&limit={page_size}&from={from}"
    )
    took = Clock.monotonic() - began
    Console.print("page {page_number} took {took}, with {spare_days} spare days")
    if took >= 2s { panic("a page took two seconds or more") }

    for task in page.items { seen.add(json.encode(task)) }
    if seen.size != page_number * page_size { panic("a page is short, or repeats a task") }
    from = page.next else panic("the worklist ended early")
  }
}

fn main() {
  server = start()
  agent = appoint(enter("/login", "admin"), "agnes", "agent")
  _ = enter("/join", "ana")
  put(agent, "/destinations/uk", json.encode(route()))
  for at in 0..file_count {
    id = agent.post_json<File>("/files", `{"nurse":"ana","destination":"uk"}`).id
    window = json.object().put("first_day", on(at + 1)).put("last_day", on(at + 7))
    put(agent, "/files/{id}/departure", window.finish())
    for step in 0..at % 3 {
      body = json.object()
        .put("document", "step-{step}")
        .put("applied_on", on(step - 9))
        .object("issue", json.object().put("issued_on", on(step - 9)))
      _ = agent.post_json<File>("/files/{id}/documents", body.finish())
    }
  }

  for spare_days in [0, 60] { time_pages(agent, spare_days) }
  if exec.stop(server, :term, 10s) is not :exited(0) { panic("the server didn't stop cleanly") }
}
