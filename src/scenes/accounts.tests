// Joining, passwords and roles.
import json
import random
import server/scenarios { anonymous, as_user, Reply }
import ../scenes {
  appointed, enter_steps, give_role, log_in, medical, open_case, open_file, ready_case, remove_role,
  sign_up, with_server,
}

fn try_to_enter(path: Str, name: Str) -> Reply {
  anonymous()
    .post(path, json.object().put("name", name).put("password", "a long password").finish())
}

// Each of these means something in an address, a path or a form, or changes with its case.
const name_parts = `ana|example.com|@|＠|.|..|/|\| |%|%2F|?|#|;|:|+|&|"|Ñ|İ|ß`

test "nobody joins under a name with an @ in it" with scenarios {
  with_server(() => {
    for name in ["ana.cruz@example.com", "hr@stmarys.org.uk", "@ana"] {
      for _ in 0..2 {
        refusal = try_to_enter("/join", name)
        expect refusal.status() == 400 and refusal.text_at("error") == "bad_name"
        expect refusal.text_at("message").contains("can't confirm")
      }

      expect try_to_enter("/login", name).status() == 401
    }

    form = "name=ana%40example.com&password=a+long+password"
    expect anonymous().post("/join", form, :form).text_at("error") == "bad_name"
  })
}

test "a name that's missing, unreadable or sent twice is a bad name" with scenarios {
  with_server(() => {
    for names in ["", "&name=%FF", "&name=ana&name=ana@example.com"] {
      refusal = anonymous().post("/join", "password=a+long+password{names}", :form)
      expect refusal.status() == 400 and refusal.text_at("error") == "bad_name"
    }
  })
}

test "a name with dots or spaces in it can join and be given a file" with scenarios {
  with_server(() => {
    case = open_case()
    for name in ["ana.cruz", "Ma. Cristina Dela Cruz"] {
      nurse = as_user(name).with_login(try_to_enter("/join", name))
      expect nurse.get(open_file(case.agent, name)).text_at("nurse") == name
    }
  })
}

test "whoever joins can be given a file and a role" (seed: u64, typed: Text) with scenarios {
  set_time_limit(120s)
  var rng = random.new(seed)
  parts = name_parts.split('|').list()
  names = List.filled_by(10, _ => {
    List.filled_by(1 + rng.below(4), _ => parts[rng.below(parts.size)]).join("")
  })

  with_server(() => {
    agent = appointed("agnes", "agent")
    expect enter_steps(agent, "uk", [medical]).status() == 200
    for name in names + [typed] {
      joined = try_to_enter("/join", name)
      if joined.status() != 200 {
        expect joined.text_at("error") is "bad_name" | "taken"
        continue
      }

      member = as_user(joined.text_at("id")).with_login(joined)
      expect member.get(open_file(agent, name)).text_at("nurse") == name
      give_role(name, "agent")
      expect enter_steps(member, "uk", [medical]).status() == 200
    }
  })
}

test "a new password ends the old one" with scenarios {
  with_server(() => {
    ana = sign_up("ana")
    passwords = `{"password":"ana password","new_password":"another password"}`
    expect ana.post("/password", passwords).status() == 200
    expect anonymous().post("/login", "name=ana&password=ana+password", :form).status() == 401
    expect anonymous().post("/login", "name=ana&password=another+password", :form).status() == 200
  })
}

test "only the administrator gives out roles" with scenarios {
  with_server(() => {
    (agent, admin) = (appointed("agnes", "agent"), log_in("admin"))
    expect agent.put("/roles/agnes", `{"role":"verifier"}`).status() == 403
    expect admin.put("/roles/nobody", `{"role":"verifier"}`).status() == 404
    expect admin.put("/roles/agnes", `{"role":"king"}`).status() == 400
  })
}

test "someone who loses their role loses the files, but a nurse keeps hers" with scenarios {
  with_server(() => {
    (case, admin) = (ready_case(), log_in("admin"))
    expect admin.get("/roles").int_at("items.size") == 4
    for name in ["vera", "emma", "ana"] { remove_role(name) }
    expect admin.get("/roles").int_at("items.size") == 2
    for leaver in [case.verifier, case.employer] {
      expect leaver.get(case.path).status() == 404 and case.sign(leaver).status() == 404
      expect leaver.get("/files").int_at("items.size") == 0
    }

    expect case.file().status() == 200
  })
}
