import server/scenarios
import ./main
import ./testing { log_in, shop, sign_up }

with scenarios

test "an admin appoints and dismisses mentors, and nobody else does" {
  main.with_server(() => {
    (head, maha, amal) = (log_in("head"), sign_up("maha"), sign_up("amal"))
    expect maha.set_role(maha, "mentor").status() == 403
    expect head.set_role(maha, "mentor").text_at("role") == "mentor"
    expect maha.post("/projects", shop()).status() == 201
    expect maha.set_role(amal, "mentor").status() == 403

    expect head.set_role(maha, "student").status() == 200
    expect maha.post("/projects", shop()).status() == 403
    expect head.set_role(head, "student").status() == 403
  })
}

test "a mentor records skills, and a student can't" {
  main.with_server(() => {
    (head, amal) = (log_in("head"), sign_up("amal"))
    expect amal.set_skills(amal, `["web"]`).status() == 403
    expect amal.get("/me").json_at("skills") == "[]"
    expect head.set_skills(amal, `["web","sql"]`).status() == 200
    expect amal.get("/me").json_at("skills") == `["web","sql"]`
    expect head.client.put("/members/nobody/skills", `{"skills":[]}`).status() == 404
  })
}

test "only mentors list the members, a page at a time" {
  main.with_server(() => {
    (head, amal) = (log_in("head"), sign_up("amal"))
    expect amal.get("/members").status() == 403
    first = head.get("/members?limit=1")
    expect first.text_at("members.0.role") == "admin"
    second = head.get("/members?limit=1&from={first.text_at("next")}")
    expect second.text_at("members.0.name") == "amal" and second.json_at("next") == "null"
  })
}
