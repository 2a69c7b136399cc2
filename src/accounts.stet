// Accounts and roles. Nobody joins by themselves: a lead adds them.
import json { Json }
import server/account
import server/http { Anyone, Created, NoLimit, Reply, Request, Response, SignedIn, Staff }
import server/members
import server/saved_state { Tx }
import server/verbs { Verbs }
import ./paging { Listing, Paging }
import ./state { database }

// A role includes those with a lower rank. Ranks are saved, so they mustn't change.
pub table Role | rank: Int {
  tester       | 0
  lead         | 1
  admin        | 2
}

// A caller who is a lead or an admin.
pub type Lead = Staff<Text>

pub fn add_routes(edit router: http.Router<Text>) {
  router.write("POST /logout", log_out)
  router.read("GET /people", list)
  router.write("DELETE /people/:id", remove)

  // These hash a password, so they get a longer time limit.
  router.with(members.slow, group => {
    group.write("POST /login", log_in)
    group.write("PUT /password", change_password)
    group.write("POST /people", add)
  })
}

data Person is Json { id: Text, name: Text, role: Role }

fn person(member: members.Member) -> Person {
  role = Role.all.first_where(role => role.rank == member.role) else panic("an unknown role")
  Person { id: member.id, name: member.name, role }
}

// server/members limits the rate of logins itself.
fn log_in(_: Anyone<NoLimit>, request: Request) -> Response {
  members.log_in(request, members.login_in(request, "name"), database, (_, member) => {
    http.json_of(200, person(member))
  })
}

fn log_out(caller: SignedIn<Text>, request: Request) -> Response {
  members.log_out(request, caller, database)
}

data NewPassword is Json { password: account.Password, new_password: account.Password }

fn change_password(caller: SignedIn<Text>, request: Request, sent: NewPassword) -> Response {
  members.new_password(request, caller, sent.password, sent.new_password, database, (_, member) => {
    http.json_of(200, person(member))
  })
}

data NewPerson is Json { name: Text, password: Text, role: Role }

fn add(lead: Lead, request: Request, new: NewPerson) -> Response {
  password = members.hash_password(new.password, database)
  database.write(request, lead, (_, tx) => {
    member = members.add_account(edit tx, new.name, password, database)
    members.set_role(edit tx, member.id, new.role.rank, members.as_staff(lead), database)
    Created(Person { id: member.id, name: member.name, role: new.role }).respond()
  })
}

data People { people: List<Person>, next: Text? }
People is Json { writes_null = true }

fn list(_: Lead, paging: Paging) -> People {
  listing = Listing { name: "people" }
  page = database.members().list(paging.place_in(listing), paging.limit)
  People { people: page.items.map(person), next: listing.next_at(page.next) }
}

fn remove(lead: Lead, request: Request, id: Str) -> Response {
  database.write(request, lead, (_, tx) => {
    remove_person(edit tx, lead, id)
    http.empty(204)
  })
}

// `as_staff` only covers lower roles, so it takes a rule of ours for one admin to remove another.
fn remove_person(edit tx: Tx, lead: Lead, id: Str) {
  // Whoever uses that rule is still an admin in this change, and stays, so one always remains.
  claim before members.allowed_by_app() {
    (old tx).members.get((old tx).user_id)?.role == Role.admin.rank and id != (old tx).user_id
  }

  permission = if is_fellow_admin(tx, id) {
    members.allowed_by_app()
  } else {
    members.as_staff(lead)
  }

  members.remove_account(edit tx, id, permission, database)
}

// Returns true if this person and the caller are two different admins.
fn is_fellow_admin(tx: Tx, id: Str) -> Bool {
  caller = tx.members.get(tx.user_id) else return false
  other = tx.members.get(id) else return false
  caller.role == Role.admin.rank and other.role == Role.admin.rank and other.id != caller.id
}
