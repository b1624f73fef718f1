// The ingredients that the plant tracks. Engineers declare each one, so that a misspelled name is
// refused and not taken for a new ingredient.
import error
import json { Json }
import server/db { Tx }
import server/http
import server/verbs { Verbs }
import ./access { Engineer }
import ./units { Name }

pub fn add_routes(edit router: http.Router<Text>) {
  router.change("POST /ingredients", add_ingredient)
}

data Ingredient is Json { name: Name }

fn add_ingredient(engineer: Engineer, edit tx: Tx, new: Ingredient) {
  _ = tx.execute_one<Text>("""
    insert into {access.ingredients_for_engineer(engineer)} (name) values ({new.name})
    on conflict (name) do nothing returning name
    """)
    else fail error.conflict("that name is taken", code: "name_taken")
}
