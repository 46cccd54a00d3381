// These tests run the real server on a simulated network, disk and clock.
import server/scenarios { TestClient, anonymous, as_user, kill, start }

with scenarios

fn with_server(scene: fn()) {
  scenarios.run(main, settings: ["ADMIN_NAME=head", "ADMIN_PASSWORD=head password"], scene)
}

fn sign_up(name: Str) -> TestClient {
  as_user(name).with_login(anonymous().post("/join", "name={name}&password={name}+password", :form))
}

fn log_in(name: Str) -> TestClient {
  as_user(name)
    .with_login(anonymous().post("/login", "name={name}&password={name}+password", :form))
}

const shop = """
  \{"title":"Shop","fee":1000,"skills":["web"],"claim_window_seconds":5,"checks":[
    \{"name":"Catalog","weight":3},\{"name":"Cart","weight":2},\{"name":"Payment","weight":1}]}
  """

test "a mentor posts a project once for each idempotency key, even across a crash" {
  with_server(() => {
    head = log_in("head").with_header("idempotency-key", "k")
    posted = head.post("/projects", shop)
    expect posted.status() == 201
    expect posted.int_at("checks.2.number") == 3 and posted.text_at("checks.2.name") == "Payment"

    kill()
    start([])
    expect head.post("/projects", shop).text_at("id") == posted.text_at("id")
  })
}

test "only a mentor posts a project" {
  with_server(() => {
    expect sign_up("amal").post("/projects", shop).status() == 403
    expect anonymous().post("/projects", shop).status() == 401
  })
}

test "bad terms are refused" {
  with_server(() => {
    head = log_in("head")
    for (good, bad) in [
      (`"fee":1000`, `"fee":0`),
      (`"fee":1000`, `"fee":10.5`),
      (`"fee":1000`, `"fee":1000000000001`),
      (`"weight":3`, `"weight":0`),
      (`"Shop"`, `" "`),
      (`["web"]`, `[]`),
      (`["web"]`, `["Web"]`),
      (`seconds":5`, `seconds":0`),
    ] {
      expect head.post("/projects", shop.replace(good, bad)).status() == 400
    }

    no_checks = `{"title":"Shop","fee":1,"skills":["web"],"checks":[]}`
    expect head.post("/projects", no_checks).status() == 400
  })
}
