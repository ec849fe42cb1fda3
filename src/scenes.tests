// Helpers for the tests that run the real server on a simulated network, disk and clock. Those
// tests are in scenes/ and main.tests.
import json { Json }
import time { Date }
import server/scenarios { Reply, TestClient, anonymous, as_user, day }
import ./days
import ./main
import ./routes/paging { Page }

pub const admin_settings: List<Text> = ["ADMIN_NAME=admin", "ADMIN_PASSWORD=admin password"]

// A scene begins on 2027-03-01.
pub fn with_server(scene: fn()) { scenarios.run(main.main, settings: admin_settings, scene) }

// The date that's this many days from today.
pub fn on(offset: Int) -> Text { "{days.today(Clock.now() + day * offset)}" }

// How many days from today this date is.
pub fn day_of(date: Date) -> Int { time.days_between(days.today(Clock.now()), date) }

fn enter(path: Str, name: Str) -> TestClient {
  as_user(name).with_login(anonymous().post(path, "name={name}&password={name}+password", :form))
}

pub fn sign_up(name: Str) -> TestClient { enter("/join", name) }

pub fn log_in(name: Str) -> TestClient { enter("/login", name) }

pub fn give_role(name: Str, role: Str) {
  body = json.object().put("role", role).finish()
  expect log_in("admin").put("/roles/{name.percent_encode()}", body).status() == 200
}

pub fn remove_role(name: Str) {
  expect log_in("admin").delete("/roles/{name}").status() == 204
}

// Signs someone up, and has the administrator give them a role.
pub fn appointed(name: Str, role: Str) -> TestClient {
  member = sign_up(name)
  give_role(name, role)
  member
}

// A step as a client writes it. A field that's none isn't sent, so the server's default applies.
pub data Step {
  document: Text,
  requires: List<Text>? = none,
  processing_days: Int,
  validity_days: Int? = none,
  needed_at_departure: Bool? = none,
  margin_days: Int? = none,
  reusable: Bool = true,
}

pub const medical = Step { document: "medical", processing_days: 3, validity_days: 30 }

pub const police = Step {
  document: "police",
  processing_days: 5,
  validity_days: 45,
  needed_at_departure: false,
}

pub const visa = Step {
  document: "visa",
  requires: ["police"],
  processing_days: 21,
  validity_days: 90,
  reusable: false,
}

pub const three_steps = [police, visa, medical]

// This visa outlasts a police clearance while it's processed.
pub const slow_visa = Step { ..visa, processing_days: 60 }

pub const passport = Step {
  document: "passport",
  processing_days: 14,
  validity_days: 3_650,
  margin_days: 180,
}

pub const uk_police = Step { ..police, validity_days: 180 }
pub const uk_visa = Step { ..slow_visa, requires: ["passport", "police"] }
pub const uk_steps = [passport, uk_police, uk_visa, medical]

data SentSteps is Json { steps: List<Step> }

pub fn enter_steps(agent: TestClient, destination: Str, steps: [Step]) -> Reply {
  agent.put("/destinations/{destination}", json.encode(SentSteps { steps }))
}

// Everyone who has a part in Ana's file, which is for the UK, and the file's path.
pub data Case {
  agent: TestClient,
  verifier: TestClient,
  employer: TestClient,
  officer: TestClient,
  nurse: TestClient,
  path: Text,
}

pub fn open_file(agent: TestClient, nurse: Str) -> Text {
  body = json.object().put("nurse", nurse).put("destination", "uk").finish()
  "/files/{agent.post("/files", body).text_at("id")}"
}

pub fn open_case(steps: [Step] = uk_steps) -> Case {
  (agent, nurse) = (appointed("agnes", "agent"), sign_up("ana"))
  expect enter_steps(agent, "uk", steps).status() == 200
  Case {
    path: open_file(agent, "ana"),
    agent,
    verifier: appointed("vera", "verifier"),
    employer: appointed("emma", "employer"),
    officer: appointed("cora", "compliance"),
    nurse,
  }
}

// Another file for the same agency, and a nurse who has just signed up.
pub fn Case.for_nurse(self, name: Str) -> Case {
  nurse = sign_up(name)
  Case { ..self, nurse, path: open_file(@agent, name) }
}

// A session lasts for 30 days.
pub fn Case.logged_in_again(self) -> Case {
  Case {
    agent: log_in("agnes"),
    verifier: log_in("vera"),
    employer: log_in("emma"),
    officer: log_in("cora"),
    nurse: log_in("ana"),
    path: @path,
  }
}

// The file as its nurse sees it.
pub fn Case.file(self) -> Reply { @nurse.get(@path) }

pub fn Case.history(self) -> Reply { @nurse.get("{@path}/history?limit=200") }

pub fn Case.ask_for_plan(self, query: Str = "") -> Reply { @nurse.get("{@path}/plan?{query}") }

pub fn Case.withdraw(self) -> Reply { @nurse.post("{@path}/withdraw", "") }

pub fn Case.set_destination(self, name: Str) -> Reply {
  @agent.put("{@path}/destination", json.object().put("destination", name).finish())
}

pub fn Case.record(self, document: Str, applied_on: Str, issued_on: Str? = none) -> Reply {
  var body = json.object().put("document", document).put("applied_on", applied_on)
  if issued_on is some(date) {
    body = body.object("issue", json.object().put("issued_on", date))
  }

  @agent.post("{@path}/documents", body.finish())
}

pub fn Case.record_issue(self, number: Int, issued_on: Str, expires_on: Str? = none) -> Reply {
  var body = json.object().put("issued_on", issued_on)
  if expires_on is some(date) { body = body.put("expires_on", date) }
  @agent.post("{@path}/documents/{number}/issue", body.finish())
}

pub fn Case.review(self, number: Int, verdict: Str) -> Reply {
  @verifier.post("{@path}/documents/{number}/{verdict}", "")
}

pub fn Case.add_verified(self, document: Str, applied_on: Str, issued_on: Str) {
  number = @record(document, applied_on, issued_on).int_at("documents.size")
  expect @review(number, "verify").status() == 200
}

pub fn Case.book(self, first_day: Str, last_day: Str) -> Reply {
  body = json.object().put("first_day", first_day).put("last_day", last_day).finish()
  @agent.put("{@path}/departure", body)
}

// The status of each stage, in order.
pub fn Case.stages(self) -> Text {
  file = @file()
  List.filled_by(file.int_at("stages.size"), at => file.text_at("stages.{at}.status")).join(" ")
}

// A contract as a client writes it. The amount is text, so that a test can choose its digits.
pub data Offer {
  employer: Text = "emma",
  amount: Text = "2400.50",
  currency: Text = "GBP",
  per: Text = "month",
  workplace: Text = "Leeds General Infirmary",
  months: Int = 36,
}

pub fn Offer.body(self) -> Text {
  """
    \{"employer": "{@employer}", "workplace": "{@workplace}", "months": {@months},
      "pay": \{"amount": {@amount}, "currency": "{@currency}", "per": "{@per}"}}
    """
}

pub fn Case.set_contract(self, offer: Offer = Offer {}) -> Reply {
  @agent.put("{@path}/contract", offer.body())
}

pub fn Case.signers(self) -> List<TestClient> { [@verifier, @employer, @officer, @nurse] }

pub fn Case.revision(self) -> Int { @file().int_at("revision") }

pub fn Case.sign_at(self, signer: TestClient, revision: Int) -> Reply {
  signer.post("{@path}/sign", json.object().put("revision", revision).finish())
}

pub fn Case.sign(self, signer: TestClient) -> Reply { @sign_at(signer, @revision()) }

pub fn Case.sign_all(self) {
  for signer in @signers() { expect @sign(signer).status() == 200 }
  expect @file().text_at("status") == "cleared"
}

// These are the UK's. They allow a departure from 2027-03-01 until the medical ends on 03-26.
pub fn Case.add_every_document(self) {
  @add_verified("passport", "2025-01-01", "2025-01-15")
  @add_verified("police", "2026-12-01", "2026-12-06")
  @add_verified("visa", "2026-12-10", "2027-02-08")
  @add_verified("medical", "2027-02-22", "2027-02-25")
}

// Each `with_` method adds something to the file, and returns the same case.
pub fn Case.with_contract(self) -> Case {
  expect @set_contract().status() == 200
  self
}

// The days are counted from today.
pub fn Case.with_booking(self, first: Int, last: Int) -> Case {
  expect @book(on(first), on(last)).status() == 200
  self
}

pub fn Case.with_medical(self) -> Case {
  @add_verified("medical", on(-5), on(-2))
  self
}

// Leaves a file for the UK with nothing missing but its signatures.
pub fn Case.prepare(self) {
  @add_every_document()
  expect @set_contract().status() == 200
  expect @book("2027-03-10", "2027-03-20").status() == 200
}

pub fn ready_case() -> Case {
  case = open_case()
  case.prepare()
  case
}

// This is how a client reads a plan, so it shares no type with the route.
pub data SeenPlan is Json { first_day: Date, last_day: Date?, documents: List<SeenItem> }

pub data SeenItem {
  document: Text,
  advice: Text,
  number: Int?,
  apply_on: Date,
  apply_by: Date?,
  issued_on: Date,
  valid_through: Date?,
}

pub fn Case.plan(self, query: Str = "") -> SeenPlan {
  json.decode_strict<SeenPlan>(@ask_for_plan(query).body)
}

fn days_text(first: Date, last: Date?) -> Text {
  "{day_of(first)} to {day_of(last else panic("these days have no end"))}"
}

pub fn SeenPlan.window(self) -> Text { days_text(@first_day, @last_day) }

fn SeenItem.outline(self) -> Text {
  by = if @apply_by is some(date) { " by {day_of(date)}" } else { "" }
  "{@advice} {@document} {day_of(@apply_on)}{by}"
}

// Each of the plan's documents, with the days to apply on and by.
pub fn SeenPlan.outline(self) -> Text { @documents.map(SeenItem.outline).join(", ") }

// The window, and then each document's outline with the days on which it's valid.
pub fn SeenPlan.in_full(self) -> List<Text> {
  [@window()] + @documents.map(item => {
    "{item.outline()}, valid {days_text(item.issued_on, item.valid_through)}"
  })
}

// Does one thing that the plan has for today, and returns false if it has nothing.
pub fn Case.follow_plan(self, first_day: Str) -> Bool {
  plan = @plan()
  expect "{plan.first_day}" == first_day
  for item in plan.documents {
    if item.advice is "apply" | "delay" | "renew" and day_of(item.apply_on) == 0 {
      return @record(item.document, on(0)).status() == 200
    }

    number = item.number else continue
    if item.advice == "verify" { return @review(number, "verify").status() == 200 }
    if item.advice == "wait" and day_of(item.issued_on) == 0 {
      return @record_issue(number, on(0)).status() == 200
    }
  }

  false
}

pub data SeenExpiry { document: Text, valid_through: Date, renew_by: Date }

// This is how a client reads a task, so it shares no type with the route.
pub data SeenTask is Json {
  file: Text,
  nurse: Text,
  destination: Text,
  task: Text,
  document: Text?,
  number: Int?,
  error: Text?,
  first_day: Date?,
  apply_on: Date?,
  waits_for: List<Text>?,
  runs_out: List<SeenExpiry>?,
  due: Date?,
}

pub fn SeenTask.outline(self) -> Text {
  parts: List<Text?> = [
    @nurse,
    @task,
    @document,
    @number.map(number => "#{number}"),
    @error,
    @first_day.map(date => "to {day_of(date)}"),
    @apply_on.map(date => "on {day_of(date)}"),
    @waits_for.map(names => "[{names.join(" ")}]"),
    @due.map(date => "due {day_of(date)}"),
  ]
  parts.filter_map(part => copy part).join(" ")
}

pub fn worklist_page(reader: TestClient, query: Str) -> Page<SeenTask> {
  json.decode_strict<Page<SeenTask>>(reader.get("/worklist?{query}").body)
}

pub fn tasks_of(reader: TestClient, query: Str = "") -> List<Text> {
  worklist_page(reader, query).items.map(SeenTask.outline)
}
