import keys
import server/scenarios
import ./village { add_account, admin, refusal, with_server }

with scenarios
with Keys, keys.KeyChecks = village.fake_keys()

test "a name is registered once, however it's typed" {
  path = each("/grounds", "/boats", "/fishers")
  with_server(() => {
    expect admin().post(path, `{"name":" Tūranga "}`).int_at("id") == 1
    expect refusal(admin().post(path, `{"name":"TŪRANGA"}`)) == "409 name_taken"
    expect admin().post(path, `{"name":" "}`).status() == 400
    expect admin().get(path).json_at("items") == `[{"id":1,"name":"Tūranga"}]`
    for (letters, status) in [(100, 201), (101, 400)] {
      body = json.object().put("name", "é".repeat(letters)).finish()
      expect admin().post(path, body).status() == status
    }
  })
}

test "a recorder adds grounds, and the council only reads them" {
  with_server(() => {
    (recorder, council) = (add_account("mere", "recorder"), add_account("elder", "council"))
    expect recorder.post("/grounds", `{"name":"Lagoon"}`).status() == 201
    expect council.post("/grounds", `{"name":"Pass"}`).status() == 403
    expect council.get("/grounds").int_at("items.size") == 1
  })
}

test "a fish is in its group, and in every group above that" {
  with_server(() => {
    expect admin().post("/fish", `{"name":"tuna"}`).int_at("id") == 2
    expect admin().post("/fish", `{"name":"skipjack","group_id":2}`).int_at("id") == 3
    expect refusal(admin().post("/fish", `{"name":"Tuna","group_id":3}`)) == "409 name_taken"
    expect admin().post("/fish", `{"name":"wahoo","group_id":99}`).text_at("field") == "group_id"

    listed = admin().get("/fish")
    expect listed.json_at("items.0") == `{"id":1,"name":"fish","groups":[]}`
    expect listed.json_at("items.2") == `{"id":3,"name":"skipjack","groups":[1,2]}`
  })
}

test "a fish can be in eight groups, and no more" {
  with_server(() => {
    for group_id in 1..=9 {
      body = json.object().put("name", "in {group_id}").put("group_id", group_id).finish()
      expect admin().post("/fish", body).status() == if group_id <= 8 { 201 } else { 400 }
    }
  })
}
