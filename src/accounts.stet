// Signing up, logging in and out, and giving people their roles.
import error
import json { Json }
import settings
import server/http { Anyone, NoLimit, Request, Response, SignedIn, Staff }
import server/members
import server/rules
import server/saved_state { Tx }
import server/verbs { Verbs }
import ./paging { Page }
import ./roles { Role }
import ./state { database }

pub fn add_routes(edit router: http.Router<Text>) {
  router.write("POST /logout", log_out)
  router.read("GET /members", list)
  router.write("PUT /members/:id/role", set_role)

  // These hash a password, so they get a longer time limit.
  router.with(members.slow, group => {
    group.write("POST /join", join)
    group.write("POST /login", log_in)
  })
}

// server/members limits the rate of these two itself.
fn join(_: Anyone<NoLimit>, request: Request) -> Response {
  members.sign_up_by_name(request, database)
}

fn log_in(_: Anyone<NoLimit>, request: Request) -> Response {
  members.log_in_by_name(request, database)
}

fn log_out(caller: SignedIn<Text>, request: Request) -> Response {
  members.log_out(request, caller, database)
}

data Person is Json { id: Text, name: Text, role: Role }
data People is Json { members: List<Person>, next: Text? }

fn person(member: members.Member) -> Person {
  Person { id: member.id, name: member.name, role: Role.of_rank(member.role) }
}

fn list(_: Staff<Text>, page: Page) -> People {
  found = database.members().list(page.from, page.limit)
  People { members: found.items.map(member => person(member)), next: found.next }
}

fn change_role(edit tx: Tx, id: Str, role: Role, permission: members.Permission) {
  members.set_role(edit tx, id, role.rank, permission, database)

  // Otherwise they could repeat an old request to see answers that they've lost the right to.
  tx.withhold_stored_responses(id)
}

data NewRole is Json { role: Role }

// The library lets staff change only those below them, and give no role above their own.
fn set_role(staff: Staff<Text>, request: Request, id: Str, new: NewRole) -> Response {
  database.write(request, staff, (_, tx) => {
    change_role(edit tx, id, new.role, members.as_staff(staff))
    http.json_of(200, person(error.found(tx.members.get(id))))
  })
}

// No member outranks a publisher, so this is for whoever starts the server.
pub fn demote_other_publishers(name: Str) {
  database.change(rules.no_caller(), (_, tx) => {
    kept = tx.members.by_name(name)
    if kept?.role != Role.publisher.rank {
      fail settings.invalid("ONLY_PUBLISHER", "no publisher has that name")
    }

    // Otherwise a publisher could keep their role by filling the store.
    tx.allow_when_full()
    for member in tx.members.list().items {
      if member.role == Role.publisher.rank and member.id != kept?.id {
        change_role(edit tx, member.id, :visitor, members.allowed_by_app())
      }
    }
  })
}
