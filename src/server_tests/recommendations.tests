// Asking what a bath needs, and doing it. The choice of a plan is tested in src/advice.tests.
import keys
import server/scenarios { wait }
import ./helpers/recipes { example_plate, example_rinse }
import ./helpers/scenes { body, with_empty_plant, with_plant }

with scenarios

with Keys, keys.KeyChecks = scenes.fake_keys()

test "a recommendation can be recorded as it stands, and then nothing more is due" {
  recipe =
    example_plate.with_range("brightener", 8, 10, 12).with_supplies(["water", "copper-80", "shine"])
  with_empty_plant(recipe, crew => {
    expect crew.follow_advice("plate") == "fresh_fill"
    expect crew.yields.get("/tanks/plate").json_at("mg_per_l")
      == `{"brightener":10.000,"copper":40000.000}`

    for (copper, action) in [
      (39_000, "nothing"),
      (37_000, "dose"),
      (60_000, "partial_replacement"),
      (120_000, "fresh_fill"),
    ] {
      wait(1m)
      sent = body(
        "<'mg_per_l': <'copper': {copper}>, 'sampled_at': '{crew.yields.get("/tanks/plate").text_at("at")}'>"
      )
      expect crew.lab.post("/tanks/plate/measurements", sent).status() == 201
      expect crew.follow_advice("plate") == action
      expect crew.follow_advice("plate") == "nothing"
      expect crew.yields.get("/tanks/plate").int_at("out_of_range.size") == 0
    }
  })
}

test "a rinse is due once batches have carried enough copper into it" {
  with_plant(rinse: example_rinse.with_range("copper", 0, 0, 300), scene: crew => {
    crew.run_lot("lot 1", "08:00", "08:10")
    reasons = crew.operator.get("/tanks/rinse/recommendation").json_at("reasons")
    expect reasons == `[{"problem":"too_high","ingredient":"copper"}]`
    expect crew.follow_advice("rinse") == "partial_replacement"
    expect crew.operator.get("/tanks/sink/recommendation").status() == 404
  })
}

test "advice for a batch's own instant may only fit if it's recorded for a later one" {
  with_plant(crew => {
    expect crew.measure("plate", 35_000, "07:30").status() == 201
    crew.run_lot("A", "08:00")
    expect crew.plan("08:00") == "dose: drain 0, copper-80 10100"

    refused = crew.top_up("plate", "copper-80", 10_100, "08:00")
    expect refused.status() == 409 and refused.text_at("code") == "overfill"
    expect crew.top_up("plate", "copper-80", 10_100, "08:01").status() == 201
    expect crew.look("plate", "08:01").starts_with("100000 mL")
  })
}
