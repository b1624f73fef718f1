// These tests run the real server beside an empty database, on a simulated network and clock.
import server/db { Schema }
import server/scenarios { anonymous }
import server/test_db
import ./scenes { admin, hire }

with scenarios

with Keys, KeyChecks = scenes.fake_keys()

fn with_server(scene: fn()) { test_db.run(main, database.Migrations.steps, scene) }

test "only the admin hands out tokens, and a new token ends the last one" {
  with_server(() => {
    eve = hire("eve", "engineer")
    expect anonymous().post("/ingredients", `{"name":"copper"}`).status() == 401
    expect eve.post("/ingredients", `{"name":"copper"}`).status() == 204
    expect eve.post("/accounts/2/token", "").status() == 403
    expect admin().post("/accounts/2/token", "").status() == 201
    expect eve.post("/ingredients", `{"name":"tin"}`).status() == 401
  })
}

test "an engineer declares each ingredient once" {
  with_server(() => {
    (eve, otto) = (hire("eve", "engineer"), hire("otto", "operator"))
    expect otto.post("/ingredients", `{"name":"copper"}`).status() == 403
    expect eve.post("/ingredients", `{"name":"Copper"}`).status() == 400
    expect eve.post("/ingredients", `{"name":"copper"}`).status() == 204
    expect eve.post("/ingredients", `{"name":"copper"}`).text_at("code") == "name_taken"
  })
}
