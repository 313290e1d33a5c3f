import keys { KeyChecks }
import server/scenarios { anonymous, kill, start, wait }
import ./scenes { log_in, try_log_in, with_server }

with scenarios
with Keys, KeyChecks = scenes.fake_keys()

test "signing in takes the right password" {
  with_server(() => {
    expect try_log_in("admin", "a wrong guess").status() == 401
    expect try_log_in("nobody", scenes.password_of("admin")).status() == 401
    expect try_log_in("admin", scenes.password_of("admin")).text_at("role") == "admin"
  })
}

test "a session outlasts a restart, and ends at sign-out or after twelve idle hours" {
  with_server(() => {
    (desk, idle_desk) = (log_in("admin"), log_in("admin"))
    kill()
    start([])
    expect desk.post("/logout", "").status() == 204
    expect desk.post("/logout", "").status() == 401

    kill()
    wait(13h)
    start([])
    expect idle_desk.post("/logout", "").status() == 401
  })
}
