// The server as a whole: older builds' data, crashes and a failing disk. scenes/ has the tests of
// its routes, by subject.
import tasks
import server/scenarios { anonymous, kill, Reply, start, wait }
import server/verbs { Verbs }
import ./routes/changes
import ./scenes {
  admin_settings, Case, log_in, open_case, open_file, ready_case, sign_up, with_server,
}

// With BUILD=old, the server only lets anyone join, under any name, and takes a withdrawal, which
// it saves without withholding a reply.
fn either_build() -> u8 {
  if Env.get("BUILD") != "old" { return main() }

  serve_as_old_build() catch e { panic("{e}") }
  0
}

fn serve_as_old_build() {
  with saved_state.Store = database.open() {
    http.serve("127.0.0.1", 8090, http.Config {}, sign_in, http.coded_errors, router => {
      router.with(members.slow, group => group.write("POST /join", join_as_old_build))
      router.write("POST /files/:id/withdraw", withdraw_as_old_build)
    }, store: database.upkeep())
  }
}

fn join_as_old_build(_: http.Anyone<http.NoLimit>, request: http.Request) -> http.Response {
  members.sign_up_by_name(request, database)
}

fn withdraw_as_old_build(
  caller: http.SignedIn<Text>,
  request: http.Request,
  id: Str,
) -> http.Response {
  database.write(request, caller, (state, tx) => {
    var file = copy access.open(state, access.writer_for(state, tx), id, :withdraw).file
    file.withdraw()
    changes.save(edit state, tx, id, file, changes.actor_in(tx, :nurse), :withdrawn)
    http.empty(204)
  })
}

fn record_once(case: Case, key: Int) -> Reply {
  body = `{"document":"police","applied_on":"2027-03-01"}`
  case.agent.with_header("idempotency-key", "key-{key}").post("{case.path}/documents", body)
}

test "the health check needs no token" with scenarios {
  with_server(() => { expect anonymous().get("/healthz").status() == 200 })
}

test "a withdrawal that an older build saved hides the stages too" with scenarios {
  scenarios.run(either_build, settings: admin_settings, () => {
    case = ready_case()
    signers = case.signers().map(it => it.with_header("idempotency-key", "signing"))
    seen = case.revision()
    for signer in signers { expect case.sign_at(signer, seen).status() == 200 }

    kill()
    start(["BUILD=old"])
    expect case.withdraw().status() == 204
    kill()
    start(["BUILD=new"])

    expect case.employer.get(case.path).json_at("stages") == "[]"
    for turn, signer in signers {
      repeat = case.sign_at(signer, seen)
      if turn == 1 {
        expect repeat.status() == 409 and repeat.text_at("error") == "already_done"
      } else {
        expect repeat.int_at("stages.size") == 4
      }
    }
  })
}

test "an account that an older build made under a name with an @ works as before" with scenarios {
  scenarios.run(either_build, settings: admin_settings + ["BUILD=old"], () => {
    _ = (sign_up("@ana"), sign_up("bea@example.com"))
    kill()
    start(["BUILD=new"])

    other = open_case()
    case = Case { ..other, path: open_file(other.agent, "@ana"), nurse: log_in("@ana") }
    expect case.file().text_at("nurse") == "@ana"
    expect case.withdraw().text_at("status") == "withdrawn"
    expect log_in("bea@example.com").get("/files").status() == 200
  })
}

// Each run has another fault: a crash, a power loss, a full disk or a failed sync.
test "whatever fails, an acknowledged document is kept, and a retry doesn't add it twice"
    with scenarios {
  set_time_limit(120s)
  with_server(() => {
    case = open_case()
    replies = simulate(() => tasks.map_index(2, key => record_once(case, key)))
    expect case.file().int_at("documents.size") >= replies.count(it => it.end is :status(200))

    for key in 0..2 { expect record_once(case, key).status() == 200 }
    expect case.file().int_at("documents.size") == 2
    expect case.history().int_at("items.size") == 3
  })
}

test "a cleared file is the same after a crash" with scenarios {
  with_server(() => {
    case = ready_case()
    case.sign_all()
    before = case.file().body
    kill()
    start([])
    expect case.file().body == before
  })
}

test "while the disk takes no write, a nurse can read, and is told to withdraw again"
    with scenarios {
  with_server(() => {
    case = ready_case()
    scenarios.set_disk_fault(:full)
    expect case.withdraw().status() == 507
    expect case.file().text_at("status") == "open"

    scenarios.set_disk_fault(:ok)
    wait(5s)
    expect case.withdraw().text_at("status") == "withdrawn"
  })
}
