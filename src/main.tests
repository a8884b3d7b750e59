import server/scenarios { anonymous, kill, start }
import ./scenes { admin_settings, hire, log_in, new_person }

with scenarios

fn with_server(scene: fn()) { scenarios.run(main, settings: admin_settings, scene) }

test "only the administrator adds staff, and they outlast a crash" {
  with_server(() => {
    director = hire("dee", "director")
    expect director.post("/staff", new_person("bo", "buyer")).status() == 403
    expect anonymous().post("/staff", new_person("bo", "buyer")).status() == 401

    kill()
    start([])
    expect log_in("admin").post("/staff", new_person("dee", "buyer")).status() == 409
    expect log_in("admin").post("/staff", new_person("bo", "owner")).status() == 400
  })
}
