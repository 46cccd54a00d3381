import server/scenarios { anonymous, kill, start }
import ./main
import ./testing { log_in, shop, sign_up }

with scenarios

test "a mentor posts a project once for each idempotency key, even across a crash" {
  main.with_server(() => {
    head = log_in("head").client.with_header("idempotency-key", "k")
    posted = head.post("/projects", shop())
    expect posted.status() == 201
    expect posted.int_at("checks.2.number") == 3 and posted.text_at("checks.2.name") == "Check 3"

    kill()
    start([])
    expect head.post("/projects", shop()).text_at("id") == posted.text_at("id")
  })
}

test "only a mentor posts a project" {
  main.with_server(() => {
    expect sign_up("amal").post("/projects", shop()).status() == 403
    expect anonymous().post("/projects", shop()).status() == 401
  })
}

test "bad terms are refused" {
  main.with_server(() => {
    head = log_in("head")
    for bad in [
      shop(fee: 0),
      shop().replace("1000", "10.5"),
      shop(fee: 1_000_000_000_001),
      shop([0, 2, 1]),
      shop([]),
      shop(title: " "),
      shop(skills: []),
      shop(skills: ["Web"]),
      shop(window: 0s),
    ] {
      expect head.post("/projects", bad).status() == 400
    }
  })
}

test "a project's window is a day and its description is empty, unless they're given" {
  main.with_server(() => {
    terms = `{"title":"Shop","fee":1000,"skills":["web"],"checks":[{"name":"Cart","weight":1}]}`
    posted = log_in("head").post("/projects", terms)
    expect posted.int_at("claim_window_seconds") == 86_400 and posted.text_at("description") == ""
  })
}

test "the longest window, title and list of checks are taken, and longer ones are refused" {
  main.with_server(() => {
    head = log_in("head")
    letter = "ش"  // It takes two bytes.
    for (longest, too_long) in [
      (shop(window: 2_592_000s), shop(window: 2_592_001s)),
      (shop(title: letter.repeat(100)), shop(title: letter.repeat(101))),
      (shop(List.filled(200, 1)), shop(List.filled(201, 1))),
    ] {
      expect head.post("/projects", longest).status() == 201
      expect head.post("/projects", too_long).status() == 400
    }
  })
}

test "a student sees the projects whose every skill they have, newest first" {
  main.with_server(() => {
    head = log_in("head")
    (amal, stranger) = (head.enroll("amal"), sign_up("stranger"))
    easy = head.post_project(shop())
    hard = head.post_project(shop(skills: ["web", "sql"]))
    expect amal.get(easy).text_at("checks.1.name") == "Check 2"
    expect amal.get(hard).status() == 404 and stranger.get(easy).status() == 404
    expect amal.get("/projects").int_at("projects.size") == 1
    expect stranger.get("/projects").int_at("projects.size") == 0

    first = head.get("/projects?limit=1")
    second = head.get("/projects?limit=1&from={first.text_at("next")}")
    expect hard.ends_with(first.text_at("projects.0.id"))
    expect easy.ends_with(second.text_at("projects.0.id"))
  })
}
