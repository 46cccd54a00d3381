import server/scenarios { wait }
import ./main
import ./testing { log_in, shop, sign_up }

with scenarios

test "only a student who qualifies can claim" {
  main.with_server(() => {
    head = log_in("head")
    project = head.post_project(shop)
    expect sign_up("stranger").add_claim(project).status() == 404
    expect head.set_skills(head, `["web"]`).status() == 200
    expect head.add_claim(project).status() == 403
    expect head.enroll("amal").add_claim(project).json_at("claimed_by_you") == "true"
  })
}

test "the first claim opens the window, and it ends when the last is withdrawn" {
  main.with_server(() => {
    head = log_in("head")
    (amal, bilal, project) = (head.enroll("amal"), head.enroll("bilal"), head.post_project(shop))
    first = amal.add_claim(project)
    expect first.is_time_near("claims_close_at", 5s)

    wait(1s)
    expect bilal.add_claim(project).text_at("claims_close_at") == first.text_at("claims_close_at")
    expect amal.add_claim(project).int_at("claims") == 2
    expect amal.withdraw_claim(project).int_at("claims") == 1
    expect amal.withdraw_claim(project).text_at("error") == "not_claimed"
    expect bilal.withdraw_claim(project).json_at("claims_close_at") == "null"
  })
}
