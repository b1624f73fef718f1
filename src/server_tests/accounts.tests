// Accounts, their tokens, and what each role may do.
import keys
import server/scenarios { anonymous }
import ./helpers/routes { reads, writes }
import ./helpers/scenes { admin, body, hire, with_empty_plant, with_server }

with scenarios

with Keys, keys.KeyChecks = scenes.fake_keys()

test "only the admin hands out tokens, and a new token ends the last one" {
  with_server(() => {
    eve = hire("eve", "engineer")
    expect anonymous().post("/ingredients", `{"name":"copper"}`).status() == 401
    expect eve.post("/ingredients", `{"name":"copper"}`).status() == 204
    expect eve.post("/accounts/2/token", "").status() == 403
    expect admin().post("/accounts/2/token", "").status() == 201
    expect eve.post("/ingredients", `{"name":"tin"}`).status() == 401
  })
}

test "the admin lists each account's id, name and role, and nothing else" {
  with_server(() => {
    _ = hire("night shift", "operator")
    _ = hire("lab", "laboratory")
    accounts = [
      `{"id":1,"name":"admin","role":"admin"}`,
      `{"id":2,"name":"night shift","role":"operator"}`,
      `{"id":3,"name":"lab","role":"laboratory"}`,
    ]
    expect admin().get("/accounts").body == body("<'items':[{accounts.join(",")}]>")

    first = admin().get("/accounts?limit=2")
    expect first.json_at("items") == "[{accounts[..2].join(",")}]"
    expect admin().get("/accounts?limit=2&after={first.text_at("next")}").body
      == body("<'items':[{accounts[2]}]>")
  })
}

test "no read shows a token" {
  with_empty_plant(crew => {
    crew.run_lot("lot 1", "08:00")
    token = admin().post("/accounts/3/token", "").text_at("token")
    for (path, _) in reads {
      shown = admin().get(path)
      expect not shown.contains(token) and not shown.contains("token")
    }
  })
}

// ## Roles

test "each write is for one role" {
  with_empty_plant(crew => {
    people = [
      ("engineer", crew.engineer),
      ("operator", crew.operator),
      ("lab", crew.lab),
      ("yields", crew.yields),
    ]
    for (path, allowed) in writes {
      expect anonymous().post(path, `{}`).status() == 401
      for (role, person) in people {
        expect (person.post(path, `{}`).status() == 403) == (role != allowed)
      }
    }
  })
}

test "nobody reads without signing in, and only the admin reads the accounts" {
  with_empty_plant(crew => {
    crew.run_lot("lot 1", "08:00")
    for (path, _) in reads {
      expect anonymous().get(path).status() == 401 and admin().get(path).status() == 200
      for person in [crew.engineer, crew.operator, crew.lab, crew.yields] {
        expect person.get(path).status() == if path == "/accounts" { 403 } else { 200 }
      }
    }
  })
}
