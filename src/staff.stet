// Accounts. Nobody signs up: the administrator adds each person, with one role.
import error
import json { Json }
import server/account { Password }
import server/http { Anyone, Created, NoLimit, Request, Response, SignedIn, Staff }
import server/members
import server/saved_state
import server/verbs { Verbs }
import ./access { Employee }
import ./state { admin_level, database, Role }

pub fn add_routes(edit router: http.Router<Text>) {
  router.write("POST /logout", log_out)
  router.read("GET /staff", list)
  router.write("DELETE /staff/:id", disable)

  // These hash a password, so they get a longer time limit.
  router.with(members.slow, group => {
    group.write("POST /login", log_in)
    group.write("PUT /me/password", change_password)
    group.write("POST /staff", add)
  })
}

// Adds the administrator that the settings name, unless that name has been used. Nobody outranks an
// administrator, so this is also the one way to shut out an earlier one.
pub fn appoint_administrator() {
  members.add_admin_from_env_with(
    "ADMIN_NAME",
    "ADMIN_PASSWORD",
    database,
    admin_level,
    (saved_state.Draft { tx, .. }, admin) => {
      for member in tx.members.list().items {
        if member.role == admin_level and member.id != admin.id {
          members.disable(edit tx, member.id, members.allowed_by_app(), database)
        }
      }
    },
  )
}

// server/members limits how often this can be tried.
fn log_in(_: Anyone<NoLimit>, request: Request) -> Response {
  members.log_in_by_name(request, database)
}

fn log_out(caller: SignedIn<Text>, request: Request) -> Response {
  members.log_out(request, caller, database)
}

data PasswordChange is Json { password: Password, new_password: Password }

fn change_password(caller: SignedIn<Text>, request: Request, change: PasswordChange) -> Response {
  members.new_password(
    request,
    caller,
    change.password,
    change.new_password,
    database,
    (_, member) => member.to_response(),
  )
}

data NewPerson is Json { name: Text, password: Text, role: Role }
data Person is Json { id: Text, name: Text, role: Role, disabled: Bool = false }

fn add(admin: Staff<Text>, request: Request, new: NewPerson) -> Response {
  hash = members.hash_password(new.password, database)
  database.write(request, admin, (state, tx) => {
    // `Staff` has tested this, but the proof of who gives roles sees only the write.
    if tx.role != admin_level { fail error.forbidden() }
    member = members.add_account(edit tx, new.name, hash, database)
    state.roles.insert(member.id, new.role)
    Created(Person { id: member.id, name: member.name, role: new.role }).respond()
  })
}

data People is Json { staff: List<Person> }

fn list(_: Employee) -> People {
  state = database.state()
  staff = database.members().list().items.filter_map(member => {
    role = try state.roles.get(member.id)
    Person { id: member.id, name: member.name, role, disabled: member.disabled }
  })

  People { staff }
}

// The account stays, since sales and reviews refer to it.
fn disable(admin: Staff<Text>, request: Request, id: Str) -> Response {
  database.write(request, admin, (_, tx) => {
    members.disable(edit tx, id, members.as_staff(admin), database)
    http.empty(204)
  })
}
