import server/scenarios { anonymous }
import ./scenes { add_person, hire, sign_in, try_login, with_server }

with scenarios

test "only a lead adds people, and never above their own role" {
  with_server(() => {
    (lea, tom) = (hire("lea", "lead"), hire("tom", "tester"))
    expect add_person(anonymous(), "eve", "tester").status() == 401
    expect add_person(tom, "eve", "tester").status() == 403
    expect add_person(lea, "eve", "admin").status() == 403
    expect add_person(lea, "tom", "tester").status() == 409
    expect add_person(lea, "liz", "lead").text_at("role") == "lead"
    expect lea.get("/people").int_at("people.size") == 4
  })
}

test "a lead can remove a tester, and it takes an admin to remove a lead" {
  with_server(() => {
    (root, lea) = (sign_in("root"), hire("lea", "lead"))
    liz_id = add_person(lea, "liz", "lead").text_at("id")
    tom_id = add_person(lea, "tom", "tester").text_at("id")
    tom = sign_in("tom")
    expect lea.delete("/people/{liz_id}").status() == 403
    expect root.delete("/people/{liz_id}").status() == 204
    expect lea.delete("/people/{tom_id}").status() == 204
    expect tom.post("/logout", "").status() == 401
  })
}

test "a tester can replace the password that they were given" {
  with_server(() => {
    tom = hire("tom", "tester")
    change = `{"password":"tom password","new_password":"known only to me"}`
    expect tom.put("/password", change).status() == 200
    expect try_login("tom", "tom password").status() == 401
    expect try_login("tom", "known only to me").text_at("role") == "tester"
  })
}
