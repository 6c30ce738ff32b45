// Tests of the service as a whole.
import server/scenarios { anonymous }
import ./village { add_account, admin, with_server }

with scenarios
with Keys, KeyChecks = village.fake_keys()

test "only the admin hands out tokens, and a new token ends the last one" {
  with_server(() => {
    recorder = add_account("mere", "recorder")
    expect recorder.get("/grounds").status() == 200 and anonymous().get("/grounds").status() == 401
    expect recorder.post("/accounts", `{"name":"me","role":"admin"}`).status() == 403
    expect recorder.post("/accounts/2/token", "").status() == 403
    expect admin().post("/accounts/2/token", "").status() == 201
    expect recorder.get("/grounds").status() == 401
  })
}
