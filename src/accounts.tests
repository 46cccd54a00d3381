import server/scenarios { as_user }
import ./main
import ./testing

test "a new password ends the session on a lost phone" with scenarios {
  main.with_server(() => {
    (phone, laptop) = (testing.sign_up("amal"), testing.log_in("amal"))
    changed = laptop.post("/password", `{"password":"amal password","new_password":"a new secret"}`)
    expect phone.get("/me").status() == 401
    expect as_user("amal").with_login(changed).get("/me").text_at("id") == phone.id
  })
}
