// These tests run the real server on a simulated network, disk and clock.
import server/scenarios { anonymous }
import ./scenes { admin_settings, appointed, log_in, sign_up, uk_steps }

fn with_server(scene: fn()) { scenarios.run(main, settings: admin_settings, scene) }

test "only the administrator gives out roles" with scenarios {
  with_server(() => {
    (agent, admin) = (appointed("agnes", "agent"), log_in("admin"))
    expect agent.put("/roles/agnes", `{"role":"verifier"}`).status() == 403
    expect admin.put("/roles/nobody", `{"role":"verifier"}`).status() == 404
    expect admin.put("/roles/agnes", `{"role":"king"}`).status() == 400
  })
}

test "a new password ends the old one" with scenarios {
  with_server(() => {
    ana = sign_up("ana")
    passwords = `{"password":"ana password","new_password":"another password"}`
    expect ana.post("/password", passwords).status() == 200
    expect anonymous().post("/login", "name=ana&password=ana+password", :form).status() == 401
    expect anonymous().post("/login", "name=ana&password=another+password", :form).status() == 200
  })
}

test "an agent enters a destination, which a nurse can read but not change" with scenarios {
  with_server(() => {
    (agent, ana) = (appointed("agnes", "agent"), sign_up("ana"))
    expect agent.put("/destinations/uk", uk_steps).status() == 200
    expect ana.get("/destinations").json_at("items") == `["uk"]`
    expect ana.get("/destinations/uk").int_at("steps.2.processing_days") == 60
    expect ana.get("/destinations/us").status() == 404
    expect ana.put("/destinations/uk", uk_steps).status() == 403

    refusal = agent.put("/destinations/uk", uk_steps.replace(`"police"]`, `"medical"]`))
    expect refusal.status() == 400 and refusal.contains("after those that it requires")
  })
}
