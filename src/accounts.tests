import server/scenarios { TestClient, anonymous, kill, start }
import ./scenes {
  add_person, add_suite, cases_at, hire, payments, post_result, race, sign_in, try_login,
  with_server,
}

with scenarios

test "only a lead adds people, and never above their own role" {
  with_server(() => {
    (lea, tom) = (hire("lea", "lead"), hire("tom", "tester"))
    expect add_person(anonymous(), "eve", "tester").status() == 401
    expect add_person(tom, "eve", "tester").status() == 403
    expect add_person(lea, "eve", "admin").status() == 403
    expect add_person(lea, "tom", "tester").status() == 409
    expect add_person(lea, "liz", "lead").text_at("role") == "lead"
    expect lea.get("/people").int_at("people.size") == 4
  })
}

test "a lead can remove a tester, and it takes an admin to remove a lead" {
  with_server(() => {
    (root, lea) = (sign_in("root"), hire("lea", "lead"))
    liz_id = add_person(lea, "liz", "lead").text_at("id")
    tom_id = add_person(lea, "tom", "tester").text_at("id")
    tom = sign_in("tom")
    expect lea.delete("/people/{liz_id}").status() == 403
    expect root.delete("/people/{liz_id}").status() == 204
    expect lea.delete("/people/{tom_id}").status() == 204
    expect tom.post("/logout", "").status() == 401
  })
}

test "a tester can replace the password that they were given" {
  with_server(() => {
    tom = hire("tom", "tester")
    change = `{"password":"tom password","new_password":"known only to me"}`
    expect tom.put("/password", change).status() == 200
    expect try_login("tom", "tom password").status() == 401
    expect try_login("tom", "known only to me").text_at("role") == "tester"
  })
}

test "logging out ends that session, and not the person's others" {
  with_server(() => {
    (first, second) = (hire("tom", "tester"), sign_in("tom"))
    expect first.post("/logout", "").status() == 204
    expect first.get("/suites").status() == 401 and second.get("/suites").status() == 200
  })
}

fn people_seen_by(lead: TestClient) -> List<Person> {
  json.decode<People>(lead.get("/people").body).people
}

// Each person's path, by their name.
fn paths_seen_by(lead: TestClient) -> Map<Text, Text> {
  Map.of(people_seen_by(lead), seen => (seen.name, "/people/{seen.id}"))
}

test "an admin who removes the first one ends their access for good, and their results stay" {
  with_server(() => {
    (root, ada, lea) = (sign_in("root"), hire("ada", "admin"), hire("lea", "lead"))
    paths = paths_seen_by(root)
    expect lea.delete(paths["root"]).status() == 403 and lea.delete(paths["ada"]).status() == 403
    expect root.delete(paths["root"]).status() == 403 and ada.delete(paths["ada"]).status() == 403
    suite = add_suite(root, payments)
    case_id = cases_at(root, "{suite}/cases")[0].id
    expect post_result(root, suite, case_id, "passed").status() == 201

    expect ada.delete(paths["root"]).status() == 204
    if each(false, true) {
      kill()
      start(["ADMIN_NAME=root"])
    }

    expect root.get("/suites").status() == 401
      and try_login("root", "root password").status() == 401
    expect ada.get("{suite}/cases/{case_id}/results").text_at("results.0.tester") == "root"
    expect ada.delete(paths["ada"]).status() == 403 and ada.delete(paths["root"]).status() == 404

    start(["ADMIN_NAME=rescue", "ADMIN_PASSWORD=rescue password"])
    expect sign_in("rescue").delete(paths["ada"]).status() == 204
    expect ada.get("/suites").status() == 401
  })
}

test "when the only two admins remove each other at once, one remains" {
  with_server(() => {
    (root, ada) = (sign_in("root"), hire("ada", "admin"))
    paths = paths_seen_by(root)
    replies = race(() => root.delete(paths["ada"]), () => ada.delete(paths["root"]))
    expect replies.map(reply => reply.status()).sorted() is [204, 401 | 403]
    winner = if replies[0].status() == 204 { "root" } else { "ada" }
    left = people_seen_by(sign_in(winner))
    expect left.size == 1 and left[0].name == winner and left[0].role is :admin
  })
}

// Whether someone may remove another person. A new role won't compile until it has a row.
table may_remove(remover: Role, other: Role) -> Bool {
  :admin           | _       => true
  :lead            | :tester => true
  :lead or :tester | _       => false
}

test "a person of any role can be removed, by just those who may, and never by themselves" {
  with_server(() => {
    (remover_role, other_role) = (each(Role.all), each(Role.all))
    (ann, bob) = (hire("ann", remover_role.name), hire("bob", other_role.name))
    paths = paths_seen_by(sign_in("root"))
    expect ann.delete(paths["ann"]).status() == 403

    (removal, access) = if may_remove(remover_role, other_role) { (204, 401) } else { (403, 200) }
    expect ann.delete(paths["bob"]).status() == removal
    expect bob.get("/suites").status() == access
    expect try_login("bob", "bob password").status() == access
    expect ann.get("/suites").status() == 200
  })
}
