// The server is compared with the plain model in helpers/model.tests.
import keys
import random
import tasks
import server/scenarios
import server/test_db
import ./helpers/model
import ./helpers/model_scene { Action, Twins }
import ./helpers/scenes { with_empty_plant }

with scenarios

with Keys, keys.KeyChecks = scenes.fake_keys()

type Actions = List<Action> where it.size <= 12

test "the server agrees with the model on records in any order" (actions: Actions) {
  set_time_limit(120s)
  with_empty_plant(crew => {
    var twins = Twins(crew)
    for action in actions {
      twins.act(action)
      twins.compare()
    }

    twins.compare_reports()
  })
}

test "the server agrees with the model on a history that's longer than a replay's page" {
  set_time_limit(120s)
  with_empty_plant(crew => {
    var twins = Twins(crew), rng = random.new(1)
    for count in 1..=260 {
      twins.act(model_scene.any_action(edit rng))
      if count % 20 == 0 {
        twins.compare()
        twins.compare_reports()
      }
    }

    expect test_db.rows("select id from entry where voided_at is null").size > 250
    twins.act(:void(0))  // This is the very first fill.
    twins.compare()
    twins.compare_reports()
  })
}

test "the server agrees with the model on failed results, and on what moves their doubt" {
  set_time_limit(120s)
  var rng = random.new(u64(each(0..12)))
  with_empty_plant(crew => {
    var twins = Twins(crew)
    for _ in 0..30 {
      twins.act(model_scene.any_action_around_tests(edit rng))
      twins.compare()
    }

    twins.compare_reports()
  })
}

test "the server agrees with the model on evaporation and readings, and on what moves them" {
  set_time_limit(120s)
  var rng = random.new(u64(each(0..12)))
  with_empty_plant(crew => {
    var twins = Twins(crew)
    for _ in 0..40 {
      twins.act(model_scene.any_action_around_levels(edit rng))
      twins.compare()
    }

    twins.compare_reports()
  })
}

test "the server agrees with the model on evaporation that goes on from page to page of a replay" {
  set_time_limit(120s)
  with_empty_plant(crew => {
    var twins = Twins(crew), rng = random.new(1)
    for count in 1..=350 {
      twins.act(model_scene.any_action_around_levels(edit rng))
      if count % 50 == 0 { twins.compare() }
    }

    expect test_db.rows("select id from entry where voided_at is null").size > 250
    twins.act(:void(0))
    twins.compare()
    twins.compare_reports()
  })
}

test "pour steps change no estimate, list or refusal, and the advice still leaves nothing due" {
  set_time_limit(120s)
  var rng = random.new(u64(each(0..8)))
  with_empty_plant(crew => {
    var twins = Twins(crew)
    for _ in 0..30 { twins.act(model_scene.any_action_with_pour_steps(edit rng)) }
    twins.compare()
    twins.compare_reports()
  })
}

fn visit(tank: model.Tank, minute: model.Minute) -> model.Step { model.Step { tank, minute } }

// No two of these tie or can be refused, so the order in which they're saved mustn't matter.
test "the server agrees with the model on late records that several people send at once" {
  with_empty_plant(crew => {
    var twins = Twins(crew)
    records: List<model.Record> = [
      :batch(25, [visit(:a, 5), visit(:b, 6), visit(:c, 7)]),
      :sample(:a, 1, :copper, 28, none),
      :batch(25, [visit(:c, 2), visit(:a, 3)]),
      :drain(:b, 4, 2),
      :recipe(:c, 1, model.Settings { drag_out: 60 }),
      :recipe(:a, 2, model.Settings { warmth: 3 }),
      :reading(:a, 4, 250),
      :reading(:a, 7, 100),
      :sample(:b, 5, :copper, 45, 30),
      :sample(:c, 8, :copper, 20, 55),
      :sample(:c, 4, :brightener, 40, none),
    ]
    replies = tasks.map_index(records.size, i => {
      model_scene.send(twins.crew, twins.records.size + i, records[i]).0
    })

    for i, record in records {
      expect replies[i].status() == 201
      twins.ids[twins.records.size] = replies[i].int_at("id")
      twins.records.push(record)
    }

    twins.compare()
    twins.compare_reports()
  })
}

test "the server agrees with the model on voids that race with each other and with a late result" {
  with_empty_plant(crew => {
    var twins = Twins(crew)
    twins.act(:record(:batch(25, [visit(:a, 2), visit(:b, 3)])))
    twins.act(:record(:batch(25, [visit(:b, 4), visit(:c, 5)])))
    late: model.Record = :sample(:a, 1, :copper, 28, none)
    statuses = tasks.map_index(3, i => {
      if i == 1 { return model_scene.send(twins.crew, 5, late).0.status() }
      twins.crew.operator.post("{twins.paths[3]}/void", "").status()
    })

    expect statuses.sorted() == [201, 204, 409]
    twins.records[3] = none
    twins.records.push(late)
    twins.compare()
  })
}
