import server/scenarios { anonymous, kill, start }
import ./scenes { hire, log_in, new_person, with_server }

with scenarios

test "only the administrator adds staff, and they outlast a crash" {
  with_server(() => {
    director = hire("dee", "director")
    expect director.post("/staff", new_person("bo", "buyer")).status() == 403
    expect anonymous().post("/staff", new_person("bo", "buyer")).status() == 401

    kill()
    start([])
    expect log_in("admin").post("/staff", new_person("dee", "buyer")).status() == 409
    expect log_in("admin").post("/staff", new_person("bo", "owner")).status() == 400
  })
}

test "someone who has left is signed out, and stays on the list" {
  with_server(() => {
    bo = hire("bo", "buyer")
    id = bo.get("/staff").text_at("staff.0.id")
    expect bo.delete("/staff/{id}").status() == 403
    expect log_in("admin").delete("/staff/{id}").status() == 204
    expect bo.get("/staff").status() == 401
    expect log_in("admin").get("/staff").json_at("staff.0.disabled") == "true"
  })
}

test "a new password replaces the one that the administrator chose" {
  with_server(() => {
    bo = hire("bo", "buyer")
    change = `{"password":"bo password","new_password":"only bo knows"}`
    expect bo.put("/me/password", change).status() == 200
    expect anonymous().post("/login", `{"name":"bo","password":"bo password"}`).status() == 401
    expect anonymous().post("/login", `{"name":"bo","password":"only bo knows"}`).status() == 200
  })
}
