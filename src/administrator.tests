// Replacing the administrator.
import server/scenarios { Reply, anonymous, start }
import ./scenes { hire, is_refused, log_in, new_person, with_server }

with scenarios

// An empty name leaves the setting out.
fn start_with_admin(name: Str) {
  start(["ADMIN_NAME={name}", "ADMIN_PASSWORD={name} password"])
}

fn try_login(name: Str) -> Reply {
  anonymous().post("/login", "\{\"name\":\"{name}\",\"password\":\"{name} password\"}")
}

test "a new administrator shuts out the old one, whose staff stay" {
  with_server(() => {
    (buyer, admin) = (hire("bo", "buyer"), log_in("admin"))
    start_with_admin("boss")
    expect admin.get("/staff").status() == 401 and is_refused(try_login("admin"), 403, "shut_out")

    boss = log_in("boss")
    expect boss.post("/staff", new_person("dee", "director")).status() == 201
    expect buyer.get("/staff").status() == 200

    for name in ["boss", "admin", "bo", ""] {
      start_with_admin(name)
      expect boss.post("/staff", new_person("hired-{name}", "buyer")).status() == 201
      expect buyer.get("/staff").status() == 200
      expect try_login("boss").status() == 200 and try_login("bo").status() == 200
      expect admin.get("/staff").status() == 401 and is_refused(try_login("admin"), 403, "shut_out")
    }
  })
}
