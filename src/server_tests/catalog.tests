// Declaring ingredients and solutions.
import keys
import tasks
import server/scenarios
import ./helpers/scenes { hire, with_server }

with scenarios

with Keys, keys.KeyChecks = scenes.fake_keys()

test "an engineer declares each ingredient once" {
  with_server(() => {
    (eve, otto) = (hire("eve", "engineer"), hire("otto", "operator"))
    expect otto.post("/ingredients", `{"name":"copper"}`).status() == 403
    expect eve.post("/ingredients", `{"name":"Copper"}`).status() == 400
    expect eve.post("/ingredients", `{"name":"copper"}`).status() == 204
    expect eve.post("/ingredients", `{"name":"copper"}`).text_at("code") == "name_taken"
  })
}

test "engineers who declare ingredients at once can't pass the quota" {
  with_server(() => {
    eve = hire("eve", "engineer")
    for n in 0..98 { _ = eve.post("/ingredients", "\{\"name\":\"metal-{n}\"}") }
    statuses =
      tasks.map_index(4, n => eve.post("/ingredients", "\{\"name\":\"last-{n}\"}").status())
    expect statuses.sorted() == [204, 204, 409, 409]
    expect eve.get("/ingredients").int_at("items.size") == 100
  })
}

test "a solution holds known ingredients, and water is there from the start" {
  with_server(() => {
    eve = hire("eve", "engineer")
    concentrate = `{"name":"concentrate","mg_per_l":{"copper":80000.5}}`
    expect eve.post("/solutions", concentrate).text_at("code") == "unknown_ingredient"
    _ = eve.post("/ingredients", `{"name":"copper"}`)
    expect eve.post("/solutions", concentrate.replace("80000.5", "-1")).status() == 400
    expect eve.post("/solutions", concentrate).status() == 204
    expect eve.post("/solutions", concentrate).text_at("code") == "name_taken"

    listed = hire("yan", "yield_engineer").get("/solutions")
    expect listed.json_at("items.0.mg_per_l.copper") == "80000.500"
    expect listed.text_at("items.1.name") == "water"
  })
}
