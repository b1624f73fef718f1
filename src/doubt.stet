// A step is *in doubt* if the next test of its bath failed. cast_doubt.sql has the exact rule, by
// which the database keeps the table that's read here.
import json { Json }
import sql { Row }
import ./access
import ./units { Name }

pub data Doubt is Json { ingredient: Name, measurement: Int }
pub data StepInDoubt is Row { step_id: Int, doubts: json.AsText<List<Doubt>> }

// The names sort by their bytes, as in the rest of a reply, whatever the database's locale is.
pub fn by_step() -> sql.Rows<StepInDoubt> {
  """
    select step_id,
      json_agg(json_build_object('ingredient', ingredient, 'measurement', measurement_id)
        order by ingredient collate "C", measurement_id) as doubts
    from {access.doubts()}, unnest(ingredients) as ingredient
    group by step_id
    """
}
