// The routes that record what was done to one tank.
import error
import json { Json }
import server/db { Tx }
import server/http { Created }
import server/verbs { Verbs }
import ./access { Laboratory, Operator }
import ./api { Addition, Recorded }
import ./bath { Drain, Measurement, Pour, Reading, TopUp }
import ./ledger
import ./lookup
import ./units { Concentrations, Name, Volume, max_pours }

pub fn add_routes(edit router: http.Router<Text>) {
  router.change("POST /tanks/:tank/top-ups", top_up)
  router.change("POST /tanks/:tank/drains", drain)
  router.change("POST /tanks/:tank/readings", read_level)
  router.change("POST /tanks/:tank/measurements", measure)
}

type Additions = List<Addition> where 1 <= it.size <= max_pours, "must have 1 to 20 items"
data NewTopUp is Json { add: Additions, at: Moment? }

fn top_up(operator: Operator, edit tx: Tx, tank: Name, new: NewTopUp) -> Created<Recorded> {
  var event = TopUp { add: [] }
  for addition in new.add {
    mg_per_l = lookup.contents_of(edit tx, addition.solution)
    event.add.push(Pour { solution: addition.solution, mg_per_l, ml: addition.ml })
  }

  Created(Recorded { id: ledger.record(edit tx, operator.turn, tank, new.at, :top_up(event)) })
}

data NewDrain is Json { ml: Volume?, all: Bool = false, at: Moment? }

fn drain(operator: Operator, edit tx: Tx, tank: Name, new: NewDrain) -> Created<Recorded> {
  error.check(new.all == (new.ml is none), `send either "ml" or "all": true`)
  event = Drain { ml: new.ml }
  Created(Recorded { id: ledger.record(edit tx, operator.turn, tank, new.at, :drain(event)) })
}

data NewReading is Json { ml: Volume, at: Moment? }

fn read_level(operator: Operator, edit tx: Tx, tank: Name, new: NewReading) -> Created<Recorded> {
  event = Reading { ml: new.ml }
  Created(Recorded { id: ledger.record(edit tx, operator.turn, tank, new.at, :reading(event)) })
}

type Results = Concentrations where not it.is_empty(), "can't be empty"

// The time has no default, since a result is always entered some time after its sample was taken.
data NewMeasurement is Json { mg_per_l: Results, sampled_at: Moment }

fn measure(lab: Laboratory, edit tx: Tx, tank: Name, new: NewMeasurement) -> Created<Recorded> {
  lookup.require_ingredients(edit tx, new.mg_per_l.keys())
  event = Measurement { mg_per_l: new.mg_per_l }
  Created(Recorded {
    id: ledger.record(edit tx, lab.turn, tank, new.sampled_at, :measurement(event)),
  })
}
