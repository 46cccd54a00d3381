// These tests run the real server on a simulated network, disk and clock.
import server/scenarios { anonymous, kill, start }
import ./testing { log_in, shop, sign_up }

with scenarios

pub fn with_server(scene: fn()) { scenarios.run(main, settings: testing.settings, scene) }

test "a mentor posts a project once for each idempotency key, even across a crash" {
  with_server(() => {
    head = log_in("head").client.with_header("idempotency-key", "k")
    posted = head.post("/projects", shop)
    expect posted.status() == 201
    expect posted.int_at("checks.2.number") == 3 and posted.text_at("checks.2.name") == "Payment"

    kill()
    start([])
    expect head.post("/projects", shop).text_at("id") == posted.text_at("id")
  })
}

test "only a mentor posts a project" {
  with_server(() => {
    expect sign_up("amal").post("/projects", shop).status() == 403
    expect anonymous().post("/projects", shop).status() == 401
  })
}

test "bad terms are refused" {
  with_server(() => {
    head = log_in("head")
    for (good, bad) in [
      (`"fee":1000`, `"fee":0`),
      (`"fee":1000`, `"fee":10.5`),
      (`"fee":1000`, `"fee":1000000000001`),
      (`"weight":3`, `"weight":0`),
      (`"Shop"`, `" "`),
      (`["web"]`, `[]`),
      (`["web"]`, `["Web"]`),
      (`seconds":5`, `seconds":0`),
    ] {
      expect head.post("/projects", shop.replace(good, bad)).status() == 400
    }

    no_checks = `{"title":"Shop","fee":1,"skills":["web"],"checks":[]}`
    expect head.post("/projects", no_checks).status() == 400
  })
}
