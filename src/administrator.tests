// Replacing the administrator.
import server/scenarios {
  Reply, TestClient, anonymous, checkpoint, power_loss, set_disk_fault, start,
}
import ./scenes { hire, is_refused, log_in, new_person, with_server }

with scenarios

// An empty name leaves the setting out.
fn start_with_admin(name: Str) {
  start(["ADMIN_NAME={name}", "ADMIN_PASSWORD={name} password"])
}

fn try_login(name: Str) -> Reply {
  anonymous().post("/login", "\{\"name\":\"{name}\",\"password\":\"{name} password\"}")
}

test "a new administrator shuts out the old one, whose staff stay" {
  with_server(() => {
    (buyer, admin) = (hire("bo", "buyer"), log_in("admin"))
    start_with_admin("boss")
    expect admin.get("/staff").status() == 401 and is_refused(try_login("admin"), 403, "shut_out")

    boss = log_in("boss")
    expect boss.post("/staff", new_person("dee", "director")).status() == 201
    expect buyer.get("/staff").status() == 200

    for name in ["boss", "admin", "bo", ""] {
      start_with_admin(name)
      expect boss.post("/staff", new_person("hired-{name}", "buyer")).status() == 201
      expect buyer.get("/staff").status() == 200
      expect try_login("boss").status() == 200 and try_login("bo").status() == 200
      expect admin.get("/staff").status() == 401 and is_refused(try_login("admin"), 403, "shut_out")
    }
  })
}

test "a start that can't save the new administrator says so, and can be tried again" {
  with_server(() => {
    (admin, since) = (log_in("admin"), checkpoint())
    set_disk_fault(:full)
    start_with_admin("boss")
    expect since.was_logged("the admin can't be added") and admin.get("/staff").status() == 200

    set_disk_fault(:ok)
    start_with_admin("boss")
    expect admin.get("/staff").status() == 401 and try_login("boss").status() == 200
  })
}

test "whatever fails in the start that replaces an administrator, just one of the two is left" {
  with_server(() => {
    admin = log_in("admin")
    simulate(() => start_with_admin("boss"))
    is_replaced = try_login("boss").status() == 200
    expect admin.get("/staff").status() == if is_replaced { 401 } else { 200 }
  })
}

// At first "admin" is the administrator, and "bo" is a buyer.
table Setting | admin_name: Str {
  left_out    | ""
  admin       | "admin"
  boss        | "boss"
  chief       | "chief"
  owner       | "owner"
  bo          | "bo"
}

// A password that's too short adds nobody.
data Restart { setting: Setting, has_short_password: Bool, loses_power: Bool }

test "however it's restarted, the latest administrator is the only one, and all the staff stay" (
  restarts: [Restart; 5],
) {
  with_server(() => {
    var admins: List<(Text, TestClient)> = [("admin", log_in("admin"))]
    var staff: List<TestClient> = [hire("bo", "buyer")]
    for at, restart in restarts {
      name = restart.setting.admin_name
      password = if restart.has_short_password { "x" } else { "{name} password" }
      start(["ADMIN_NAME={name}", "ADMIN_PASSWORD={password}"])
      if restart.loses_power {
        power_loss()
        start(["ADMIN_NAME="])
      }

      is_new = name != "" and name != "bo" and not admins.any(((used, _)) => used == name)
      if is_new and not restart.has_short_password { admins.push((name, log_in(name))) }

      for i, admin in admins {
        hiring = admin.1.post("/staff", new_person("hired-{at}", "director"))
        if i == admins.size - 1 {
          expect hiring.status() == 201
        } else {
          expect hiring.status() == 401 and is_refused(try_login(admin.0), 403, "shut_out")
        }
      }

      staff.push(log_in("hired-{at}"))
      for person in staff { expect person.get("/policy").status() == 200 }
    }
  })
}
