// The routes by which engineers set up tanks, and everyone sees what they hold and need.
import error
import json { Json }
import sql { Row }
import server/db { Page, Tx }
import server/http { Created, SignedIn }
import server/verbs { Verbs }
import ./access { Engineer }
import ./advice { Action }
import ./api { Addition, Recorded }
import ./history
import ./ledger
import ./lookup { capacity_of, supplies_of }
import ./query { Paging, paging_names }
import ./recipe { Breach, Recipe }
import ./recipe_rules { check_recipe }
import ./units { Concentrations, Milliliters, Name, Volume }

pub fn add_reads(edit router: http.Router<Text>) {
  router.read("GET /tanks", list_tanks)
  router.query("GET /tanks/:tank", show_tank)
  router.query("GET /tanks/:tank/recommendation", recommend)
}

pub fn add_writes(edit router: http.Router<Text>) {
  router.change("POST /tanks", add_tank)
  router.change("POST /tanks/:tank/recipes", change_recipe)
}

data Listed is Json, Row { name: Name, capacity_ml: Volume }

fn list_tanks(_: SignedIn<Text>, paging: Paging, request: http.Request) -> Page<Listed> {
  query.allow_only(request, paging_names)
  db.page<Listed>(access.tanks(), "name", paging.page())
}

data AsOf is http.Query { at: Moment? = none }

data TankView is Json {
  name: Name,
  at: Moment,
  capacity_ml: Volume,
  ml: Milliliters,
  mg_per_l: Concentrations,
  out_of_range: List<Breach>,
  recipe: Recipe,
}

fn show_tank(
  _: SignedIn<Text>,
  edit tx: Tx,
  tank: Name,
  as_of: AsOf,
  request: http.Request,
) -> TankView {
  query.allow_only(request, ["at"])
  at = as_of.at else history.now(edit tx)
  bath = error.found(history.bath_at(edit tx, tank, at))
  TankView {
    name: tank,
    at,
    capacity_ml: bath.capacity_ml,
    ml: bath.liquid.ml,
    mg_per_l: bath.liquid.mg_per_l(),
    out_of_range: bath.recipe.breaches(bath.liquid),
    recipe: bath.recipe,
  }
}

// `drain_ml` and `add` can be sent back as a drain and a top-up, once they've been done. A fresh
// fill's drain is better sent as `all`, since the level may have fallen by then.
data Recommendation is Json {
  at: Moment,
  action: Action,
  reasons: List<Breach>,
  drain_ml: Milliliters,
  add: List<Addition>,
}

fn recommend(
  _: SignedIn<Text>,
  edit tx: Tx,
  tank: Name,
  as_of: AsOf,
  request: http.Request,
) -> Recommendation {
  // The advice is for this tank's bath, and from its recipe's supplies.
  claim before advice.advise(bath, _) {
    any history.bath_at(_, asked, _) returned found {
      asked == tank and identical(found, some(bath))
    }
  }

  claim before advice.advise(bath, supplies) {
    any supplies_of(_, recipe) returned found {
      identical(recipe, bath.recipe) and identical(found, supplies)
    }
  }

  // It's for the moment that it shows, which is the one that was asked for.
  claim if succeeds {
    (as_of.at else result.at) == result.at
      and every history.bath_at(_, _, at) returned _ { at == result.at }
  }

  // What's sent is what was checked.
  claim if succeeds {
    any advice.advise(_, _) returned found {
      found is some(advised)
        and result.action == advised.action
        and result.drain_ml == advised.plan.drain_ml
        and result.add.map(each => (each.solution, each.ml))
          == advised.plan.add.map(pour => (pour.solution, pour.ml))
    }
  }

  query.allow_only(request, ["at"])
  at = as_of.at else history.now(edit tx)
  bath = error.found(history.bath_at(edit tx, tank, at))
  supplies = supplies_of(edit tx, bath.recipe)

  // The hardest recipes take about a second, so other requests get their turns meanwhile.
  advised = request.compute(() => advice.advise(bath, supplies))
    else panic("check_recipe found a fresh fill")

  Recommendation {
    at,
    action: advised.action,
    reasons: bath.recipe.drifts(bath.liquid),
    drain_ml: advised.plan.drain_ml,
    add: advised.plan.add.map(pour => Addition { solution: pour.solution, ml: pour.ml }),
  }
}

data NewTank is Json { name: Name, capacity_ml: Volume, recipe: Recipe }

fn add_tank(engineer: Engineer, edit tx: Tx, new: NewTank) {
  claim before access.tanks_for_engineer(_) {
    any check_recipe(_, checked, capacity_ml) returned _ {
      identical(checked, new.recipe) and capacity_ml == new.capacity_ml
    }
  }

  check_recipe(edit tx, new.recipe, new.capacity_ml)
  _ = tx.execute_one<Text>("""
    insert into {access.tanks_for_engineer(engineer)} (name, capacity_ml, first_recipe)
    values ({new.name}, {new.capacity_ml}, {json.AsText(new.recipe)})
    on conflict (name) do nothing returning name
    """)
    else fail api.name_taken()
}

data NewRecipe is Json { recipe: Recipe, at: Moment? }

// Earlier batches keep the rates and ranges of their own time.
fn change_recipe(engineer: Engineer, edit tx: Tx, tank: Name, new: NewRecipe) -> Created<Recorded> {
  claim before ledger.record(_, _, saved_for, _, event) {
    any check_recipe(_, checked, capacity_ml) returned _ {
      identical(event, :recipe(checked))
        and any capacity_of(_, asked) returned found { asked == saved_for and found == capacity_ml }
    }
  }

  capacity_ml = capacity_of(edit tx, tank)
  check_recipe(edit tx, new.recipe, capacity_ml)
  Created(Recorded { id: ledger.record(edit tx, engineer.turn, tank, new.at, :recipe(new.recipe)) })
}
