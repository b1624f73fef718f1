// Finds the ingredients, solutions and tanks that requests name. A missing ingredient or solution
// gets 422, and a missing tank 404.
import error
import json
import sql { Row }
import server/db { Tx }
import ./access
import ./api
import ./recipe { Recipe }
import ./supply { Supply }
import ./units { Concentrations, Name, Volume, Wafers }

pub fn require_ingredients(edit tx: Tx, names: [Name]) {
  known = tx.all<Name>("select name from {access.ingredients()}")
  for name in names {
    if not known.has(name) { fail api.unknown(name, "ingredient") }
  }
}

pub fn contents_of(edit tx: Tx, name: Name) -> Concentrations {
  found = tx.one<json.AsText<Concentrations>>(
    "select mg_per_l from {access.solutions()} where name = {name}"
  ) else fail api.unknown(name, "solution")
  found.value
}

pub fn supplies_of(edit tx: Tx, recipe: Recipe) -> List<Supply> {
  recipe.supplies.map(name => Supply { name, mg_per_l: contents_of(edit tx, name) })
}

pub fn require_tank(edit tx: Tx, tank: Name) {
  _ = error.found(tx.one<Name>("select name from {access.tanks()} where name = {tank}"))
}

pub fn capacity_of(edit tx: Tx, tank: Name) -> Volume {
  error.found(tx.one<Volume>("select capacity_ml from {access.tanks()} where name = {tank}"))
}

// A batch without its steps, as it's read to show it or to list it.
pub data BatchRow is Row { id: Int, name: Text, wafers: Wafers }
