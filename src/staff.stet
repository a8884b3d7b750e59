// Accounts. Nobody signs up: the administrator adds each person, with one role.
import json { Json }
import server/http { Anyone, Created, NoLimit, Request, Response, Staff }
import server/members
import server/verbs { Verbs }
import ./state { database, Role }

pub fn add_routes(edit router: http.Router<Text>) {
  // These hash a password, so they get a longer time limit.
  router.with(members.slow, group => {
    group.write("POST /login", log_in)
    group.write("POST /staff", add)
  })
}

// server/members limits how often this can be tried.
fn log_in(_: Anyone<NoLimit>, request: Request) -> Response {
  members.log_in_by_name(request, database)
}

data NewPerson is Json { name: Text, password: Text, role: Role }
data Person is Json { id: Text, name: Text, role: Role }

fn add(admin: Staff<Text>, request: Request, new: NewPerson) -> Response {
  hash = members.hash_password(new.password, database)
  database.write(request, admin, (state, tx) => {
    member = members.add_account(edit tx, new.name, hash, database)
    state.roles.insert(member.id, new.role)
    Created(Person { id: member.id, name: member.name, role: new.role }).respond()
  })
}
