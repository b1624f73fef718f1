// The ingredients that the plant tracks, and the solutions that it pours into baths. Engineers
// declare each one, so that a misspelled name is refused and not taken for something new.
import error
import json { Json }
import sql { Row }
import server/db { Page, Tx }
import server/http { SignedIn }
import server/row
import server/verbs { Verbs }
import ./access { Engineer }
import ./api
import ./lookup
import ./query { Paging, paging_names }
import ./units { Concentrations, Name }

pub fn add_reads(edit router: http.Router<Text>) {
  router.read("GET /ingredients", list_ingredients)
  router.read("GET /solutions", list_solutions)
}

pub fn add_writes(edit router: http.Router<Text>) {
  router.change("POST /ingredients", add_ingredient)
  router.change("POST /solutions", add_solution)
}

// ## Ingredients

// Any ingredient can be carried into any tank, so this bounds the size of every estimate.
const max_ingredients = 100

data Ingredient is Json, Row { name: Name }

fn list_ingredients(_: SignedIn<Text>, paging: Paging, request: http.Request) -> Page<Ingredient> {
  query.allow_only(request, paging_names)
  db.page<Ingredient>(access.ingredients(), "name", paging.page())
}

fn add_ingredient(engineer: Engineer, edit tx: Tx, new: Ingredient) {
  _ = tx.execute_one<Text>("""
    insert into {access.ingredients_for_engineer(engineer)} (name) values ({new.name})
    on conflict (name) do nothing returning name
    """)
    else fail api.name_taken()

  if row.required(tx.one<Int>("select count(*) from {access.ingredients()}")) > max_ingredients {
    fail error.conflict("a plant has at most {max_ingredients} ingredients", code: "too_many")
  }
}

// ## Solutions
// A solution never changes, since past top-ups refer to it. Another strength gets another name.

data SolutionRow is Json, Row { name: Name, mg_per_l: json.AsText<Concentrations> }

fn list_solutions(_: SignedIn<Text>, paging: Paging, request: http.Request) -> Page<SolutionRow> {
  query.allow_only(request, paging_names)
  db.page<SolutionRow>(access.solutions(), "name", paging.page())
}

fn add_solution(engineer: Engineer, edit tx: Tx, new: SolutionRow) {
  lookup.require_ingredients(edit tx, new.mg_per_l.value.keys())
  _ = tx.execute_one<Text>("""
    insert into {access.solutions_for_engineer(engineer)} (name, mg_per_l)
    values ({new.name}, {new.mg_per_l})
    on conflict (name) do nothing returning name
    """)
    else fail api.name_taken()
}
