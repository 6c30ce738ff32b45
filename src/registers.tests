import keys
import server/scenarios
import ./village { add_account, admin, with_server }

with scenarios
with Keys, keys.KeyChecks = village.fake_keys()

test "a name is registered once, however it's typed" {
  with_server(() => {
    path = "/grounds"
    expect admin().post(path, `{"name":" Tūranga "}`).int_at("id") == 1
    expect admin().post(path, `{"name":"TŪRANGA"}`).text_at("code") == "name_taken"
    expect admin().post(path, `{"name":" "}`).status() == 400
    expect admin().get(path).json_at("items") == `[{"id":1,"name":"Tūranga"}]`
  })
}

test "a recorder adds grounds, and the council only reads them" {
  with_server(() => {
    (recorder, council) = (add_account("mere", "recorder"), add_account("elder", "council"))
    expect recorder.post("/grounds", `{"name":"Lagoon"}`).status() == 201
    expect council.post("/grounds", `{"name":"Pass"}`).status() == 403
    expect council.get("/grounds").int_at("items.size") == 1
  })
}
