// These tests run the real server beside an empty database, on a simulated network and clock.
import tasks
import server/db { Schema }
import server/scenarios { anonymous }
import server/test_db
import ./scenes { admin, hire, new_tank, open_plant, plating_recipe }

with scenarios

with Keys, KeyChecks = scenes.fake_keys()

fn with_server(scene: fn()) { test_db.run(main, database.Migrations.steps, scene) }

test "only the admin hands out tokens, and a new token ends the last one" {
  with_server(() => {
    eve = hire("eve", "engineer")
    expect anonymous().post("/ingredients", `{"name":"copper"}`).status() == 401
    expect eve.post("/ingredients", `{"name":"copper"}`).status() == 204
    expect eve.post("/accounts/2/token", "").status() == 403
    expect admin().post("/accounts/2/token", "").status() == 201
    expect eve.post("/ingredients", `{"name":"tin"}`).status() == 401
  })
}

test "an engineer declares each ingredient once" {
  with_server(() => {
    (eve, otto) = (hire("eve", "engineer"), hire("otto", "operator"))
    expect otto.post("/ingredients", `{"name":"copper"}`).status() == 403
    expect eve.post("/ingredients", `{"name":"Copper"}`).status() == 400
    expect eve.post("/ingredients", `{"name":"copper"}`).status() == 204
    expect eve.post("/ingredients", `{"name":"copper"}`).text_at("code") == "name_taken"
  })
}

test "engineers who declare ingredients at once can't pass the quota" {
  with_server(() => {
    eve = hire("eve", "engineer")
    for n in 0..98 { _ = eve.post("/ingredients", "\{\"name\":\"metal-{n}\"}") }
    statuses =
      tasks.map_index(4, n => eve.post("/ingredients", "\{\"name\":\"last-{n}\"}").status())
    expect statuses.sorted() == [204, 204, 409, 409]
    expect eve.get("/ingredients").int_at("items.size") == 100
  })
}

test "a solution holds known ingredients, and water is there from the start" {
  with_server(() => {
    eve = hire("eve", "engineer")
    concentrate = `{"name":"concentrate","mg_per_l":{"copper":80000.5}}`
    expect eve.post("/solutions", concentrate).text_at("code") == "unknown_ingredient"
    _ = eve.post("/ingredients", `{"name":"copper"}`)
    expect eve.post("/solutions", concentrate.replace("80000.5", "-1")).status() == 400
    expect eve.post("/solutions", concentrate).status() == 204
    expect eve.post("/solutions", concentrate).text_at("code") == "name_taken"

    listed = hire("yan", "yield_engineer").get("/solutions")
    expect listed.json_at("items.0.mg_per_l.copper") == "80000.500"
    expect listed.text_at("items.1.name") == "water"
  })
}

test "a tank's recipe has to make sense" {
  with_server(() => {
    eve = open_plant().engineer
    expect eve.post("/tanks", new_tank("plate", 100_000, plating_recipe)).status() == 409
    expect eve.post("/tanks", new_tank("b", 89_999, plating_recipe)).text_at("code")
      == "level_too_high"

    for (good, bad, status) in [
      ("copper", "coper", 422),
      ("36000", "41000", 400),
      ("80000", "95000", 400),
    ] {
      recipe = plating_recipe.replace(good, bad)
      expect eve.post("/tanks", new_tank("b", 100_000, recipe)).status() == status
    }

    expect eve.get("/tanks").int_at("items.size") == 2
  })
}
