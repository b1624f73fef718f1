// Keeps the stored estimates right. It reads the entries after a change a page at a time, has
// replay.stet work out their outcomes, and saves those that differ. Only the ledger may call it.
import json
import sql { Row }
import server/db { Tx }
import ./access { Turn }
import ./bath { Event, Outcome }
import ./history
import ./liquid { Liquid }
import ./order { Position }
import ./replay { Entry, Passage, Replay }
import ./units { Name }

// However long the history is, only this many entries are in memory at once.
const page_size = 200

data Stored is Row {
  position: Position,
  tank: Name,
  event: json.AsText<Event>,
  batch_id: Int?,
  next_tank: Name?,
  outcome: json.AsText<Outcome>?,  // A new entry has none yet.
}

fn Stored.entry(take self) -> Entry {
  Stored { position, tank, event, batch_id, next_tank, outcome } = take self
  estimate = if take outcome is some(stored) { some(take stored.value) } else { none }
  passage = batch_id.map(id => Passage {
    batch_id: id,
    next_tank,
    carried_in: estimate?.entered else Liquid {},
  })

  Entry { position, tank, event: take event.value, passage, estimate }
}

data Estimate is Row { entry_id: Int, outcome: json.AsText<Outcome> }

// Whether it follows these tanks, and each that a batch has gone on to from an entry replayed so
// far.
spec fn has_reached(replay: Replay, tanks: [Name]) -> Bool {
  every tank in tanks { replay.baths.has(tank) }
    and every Replay.run(_, page) returned outcomes {
      every index, entry in page {
        index >= outcomes.size or replay.newly_reached(entry) is none
      }
    }
}

// Works out the estimates from `first` on, in these tanks and in each that a batch links them to.
pub fn estimate_again(edit tx: Tx, turn: Turn, tanks: [Name], first: Position) {
  // Nothing earlier changes.
  claim before save(_, _, page, outcomes) {
    every index in 0..outcomes.size { index < page.size and page[index].position >= first }
  }

  // It replays each page that it reads, saves what that came to, and only then reads another.
  claim before Replay.run(_, page) {
    last next_page(_, _) returned read_last and identical(read_last, page)
  }

  claim before save(_, _, page, outcomes) {
    last Replay.run(_, given) returned found
      and identical(given, page)
      and identical(found, outcomes)
  }

  claim before next_page(_, _) { save.calls.size == Replay.run.calls.size }

  // It reads on in every tank that the change has reached, until none has an entry left.
  claim before next_page(_, replay) { has_reached(replay, tanks) }
  claim if succeeds { last next_page(_, _) returned page and page.is_empty() }

  var replay = Replay(first)
  for index, tank in tanks {
    invariant has_reached(replay, tanks[..index])

    follow(edit tx, edit replay, tank)
  }

  loop {
    invariant every other: Position {
      if other > replay.done { other >= first }
    }

    page = next_page(edit tx, replay)
    if page.is_empty() { return }

    outcomes = replay.run(page)
    last = page[outcomes.size - 1]
    save(edit tx, turn, page, outcomes)
    if replay.newly_reached(last) is some(tank) { follow(edit tx, edit replay, tank) }
  }
}

// The change hasn't reached this tank yet, so its estimates so far still hold.
fn follow(edit tx: Tx, edit replay: Replay, tank: Name) {
  claim before history.bath_after(_, asked, position) {
    asked == tank and position == old replay.done
  }

  claim if succeeds {
    last history.bath_after(_, _, _) returned found and identical(replay.baths.get(tank), found)
  }

  claim replay.done == old replay.done
  claim if succeeds {
    every each: Name {
      replay.baths.has(each) == (each == tank or (old replay).baths.has(each))
    }
  }

  replay.follow(
    tank,
    history.bath_after(edit tx, tank, replay.done) else panic("an entry's tank exists"),
  )
}

fn next_page(edit tx: Tx, replay: Replay) -> List<Entry> {
  (tanks, done) = (replay.baths.keys(), replay.done)
  rows = tx.all<Stored>("""
    select at, precedence, id, tank, event, batch_id, next_tank,
      (select outcome from {access.estimates()} where entry_id = entry.id) as outcome
    from {access.entries()}
    where tank = any({tanks}) and voided_at is null
      and (at, precedence, id) > ({done.at}, {done.precedence}, {done.id})
    order by at, precedence, id limit {page_size}
    """)

  var page = List<Entry>()
  for stored in take rows { page.push(stored.entry()) }
  page
}

// The estimates that differ from those that are stored.
fn changes(page: [Entry], outcomes: [Outcome]) -> List<Estimate> {
  require outcomes.size <= page.size
  claim every index, outcome in outcomes {
    page[index].estimate == outcome or any saved in result {
      saved.entry_id == page[index].position.id and identical(saved.outcome.value, outcome)
    }
  }

  claim every saved in result {
    any index, outcome in outcomes {
      saved.entry_id == page[index].position.id and identical(saved.outcome.value, outcome)
    }
  }

  var changed = List<Estimate>()
  for index, outcome in outcomes {
    if page[index].estimate != outcome {
      changed.push(Estimate { entry_id: page[index].position.id, outcome: json.AsText(outcome) })
    }
  }

  changed
}

fn save(edit tx: Tx, turn: Turn, page: [Entry], outcomes: [Outcome]) {
  claim if succeeds {
    any changes(of_page, of_outcomes) returned changed {
      identical(of_page, page)
        and identical(of_outcomes, outcomes)
        and any Tx.insert_all<access.Estimates, sql.Everyone, Estimate>(_, _, items) returned _ {
          identical(items, changed)
        }
    }
  }

  _ = tx.insert_all(
    access.estimates_in_turn(turn),
    changes(page, outcomes),
    on_conflict: "(entry_id) do update set outcome = excluded.outcome",
  )
}

// For entries that have been voided. Those after them then have to be worked out again.
pub fn remove(edit tx: Tx, turn: Turn, entry_ids: [Int]) {
  tx.execute("delete from {access.estimates_in_turn(turn)} where entry_id = any({entry_ids})")
}
