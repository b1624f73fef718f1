// The routes that record what was done to one tank.
import error
import json { Json }
import server/db { Tx }
import server/http { Created }
import server/verbs { Verbs }
import ./access { Operator }
import ./bath { Drain, Pour, TopUp }
import ./catalog
import ./ledger
import ./liquid { Liquid }
import ./units { Name, Volume }

pub fn add_routes(edit router: http.Router<Text>) {
  router.change("POST /tanks/:tank/top-ups", top_up)
  router.change("POST /tanks/:tank/drains", drain)
}

pub data Recorded is Json { id: Int }

type Pours = List<Pour> where 1 <= it.size <= 20, "must have 1 to 20 items"
data NewTopUp is Json { add: Pours, at: Moment? }

fn top_up(operator: Operator, edit tx: Tx, tank: Name, new: NewTopUp) -> Created<Recorded> {
  var liquid = Liquid {}
  for pour in new.add {
    liquid.mix_in(Liquid.of(pour.ml, catalog.contents_of(edit tx, pour.solution)))
  }

  event = TopUp { add: new.add, liquid }
  Created(Recorded { id: ledger.record(edit tx, operator.turn, tank, new.at, :top_up(event)) })
}

data NewDrain is Json { ml: Volume?, all: Bool = false, at: Moment? }

fn drain(operator: Operator, edit tx: Tx, tank: Name, new: NewDrain) -> Created<Recorded> {
  error.check(new.all == (new.ml is none), `send either "ml" or "all": true`)
  event = Drain { ml: new.ml }
  Created(Recorded { id: ledger.record(edit tx, operator.turn, tank, new.at, :drain(event)) })
}
