// These tests run the real server on a simulated network, disk and clock.
import server/scenarios { anonymous }
import ./scenes { admin_settings, appointed, log_in, sign_up }

fn with_server(scene: fn()) { scenarios.run(main, settings: admin_settings, scene) }

test "only the administrator gives out roles" with scenarios {
  with_server(() => {
    (agent, admin) = (appointed("agnes", "agent"), log_in("admin"))
    expect agent.put("/roles/agnes", `{"role":"verifier"}`).status() == 403
    expect admin.put("/roles/nobody", `{"role":"verifier"}`).status() == 404
    expect admin.put("/roles/agnes", `{"role":"king"}`).status() == 400
  })
}

test "a new password ends the old one" with scenarios {
  with_server(() => {
    ana = sign_up("ana")
    passwords = `{"password":"ana password","new_password":"another password"}`
    expect ana.post("/password", passwords).status() == 200
    expect anonymous().post("/login", "name=ana&password=ana+password", :form).status() == 401
    expect anonymous().post("/login", "name=ana&password=another+password", :form).status() == 200
  })
}
