// Staff accounts. Nobody signs up by themselves, and voters have no accounts.
import error
import json { Json }
import server/account { Password }
import server/http { Anyone, Created, NoLimit, Reply, Request, Response, SignedIn }
import server/members
import server/verbs { Verbs }
import /src/access { Admin }
import /src/state { database }

pub fn add_routes(edit router: http.Router<Text>) {
  router.read("GET /staff", list)
  router.write("DELETE /staff/:id", disable)
  router.write("POST /logout", log_out)

  // Hashing a password needs a longer time limit.
  router.with(members.slow, group => {
    group.write("POST /staff", add)
    group.write("POST /login", log_in)
    group.write("POST /password", change_password)
  })
}

table Role | rank: Int {
  clerk    | access.clerk_rank
  board    | access.board_rank
  admin    | access.admin_rank
}

data NewAccount is Json { name: Text, password: Text, role: Role }
data Account is Json { id: Text, name: Text, role: Role, is_disabled: Bool = false }

fn list(_: Admin) -> List<Account> {
  database.members().list().items.map(member => {
    role = Role.all.first_where(role => role.rank == member.role) else panic("staff have a role")
    Account { id: member.id, name: member.name, role, is_disabled: member.disabled }
  })
}

fn add(admin: Admin, request: Request, new: NewAccount) -> Response {
  hash = members.hash_password(new.password, database)
  database.write(request, admin.caller, (_, tx) => {
    member = members.add_account(edit tx, new.name, hash, database)
    members.set_role(edit tx, member.id, new.role.rank, members.allowed_by_app(), database)
    Created(Account { id: member.id, name: member.name, role: new.role }).respond()
  })
}

// The account stays, so that its name in a voter's history never comes to mean someone else.
fn disable(admin: Admin, request: Request, id: Str) -> Response {
  database.write(request, admin.caller, (_, tx) => {
    if id == tx.user_id {
      fail error.conflict("You can't disable yourself.", code: "own_account")
    }

    members.disable(edit tx, id, members.allowed_by_app(), database)
    http.empty(204)
  })
}

// server/members limits this route itself.
fn log_in(_: Anyone<NoLimit>, request: Request) -> Response {
  members.log_in_by_name(request, database)
}

fn log_out(caller: SignedIn<Text>, request: Request) -> Response {
  members.log_out(request, caller, database)
}

data PasswordChange is Json { old_password: Password, new_password: Password }

fn change_password(caller: SignedIn<Text>, request: Request, change: PasswordChange) -> Response {
  PasswordChange { old_password, new_password } = change
  members.new_password(request, caller, old_password, new_password, database, (_, _) => {
    http.json(200, json.object().finish())
  })
}
