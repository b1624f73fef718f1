// The order of entries. They go by when they happened, then by their kind, and last by when they
// were recorded.
import sql { Row }
import ./bath { Event }

// Positions compare field by field, as `(at, precedence, id)` does in SQL.
pub data Position is Row { at: Moment, precedence: Int, id: Int }
pub Position is Ordered

// A kind's name is the `kind` in its events' JSON. The names and the numbers are both stored, so
// changing one takes a migration.
pub table Kind | precedence: Int {
  recipe       | 0
  top_up       | 1
  drain        | 1
  reading      | 1
  measurement  | 2
  batch        | 3
}

pub table kind_of(event: Event) -> Kind {
  :recipe(_)      => :recipe
  :top_up(_)      => :top_up
  :drain(_)       => :drain
  :reading(_)     => :reading
  :measurement(_) => :measurement
  :batch(_)       => :batch
}

pub fn precedence(event: Event) -> Int { kind_of(event).precedence }

// Picks out the stored entries of those kinds.
pub fn is_one_of(kinds: [Kind]) -> sql.Fragment<Kind> {
  "event ->> 'kind' = any({kinds.map(kind => kind.name)})"
}

// Picks out the stored recipes. The number is written out, since Postgres couldn't plan to use the
// index recipe_by_tank if it were sent as a value.
pub fn is_a_recipe() -> sql.Fragment<Kind> { "precedence = 0" }

expect Kind.all.filter(kind => kind.precedence == 0) == [:recipe]

// An entry comes after all that happened earlier and before all that happened later, however late
// it was recorded.
pub proof fn time_comes_first(one: Position, other: Position) {
  claim if one.at < other.at { one < other }
}

// At one instant, a batch meets the rates, the liquid and the test results of that instant, and a
// sample is of the bath that has been topped up, drained or read. Those go in order of recording.
// Only an older build can have stored a sample at the instant of a top-up or a drain.
pub proof fn kind_comes_next(one: Event, other: Event) {
  claim if one is :recipe(_) and other is not :recipe(_) { precedence(one) < precedence(other) }
  claim if one is not :batch(_) and other is :batch(_) { precedence(one) < precedence(other) }
  claim if one is :top_up(_) | :drain(_) | :reading(_) and other is :measurement(_) {
    precedence(one) < precedence(other)
  }

  claim if one is :top_up(_) and other is :drain(_) | :reading(_) {
    precedence(one) == precedence(other)
  }
}

pub fn Position.just_before(self) -> Position {
  claim every other: Position { (other > result) == (other >= self) }

  Position { ..self, id: @id - 1 }
}

// Where an event would come if it were recorded now.
pub fn last_of_its_kind(event: Event, at: Moment) -> Position {
  claim every other: Position {
    (other <= result)
      == (other.at < at or (other.at == at and other.precedence <= precedence(event)))
  }

  Position { at, precedence: precedence(event), id: Int.max_value() }
}

// Comes after every entry of that moment, and before all later ones.
pub fn end_of(at: Moment) -> Position {
  claim every event: Event {
    every other: Position {
      if other.precedence == precedence(event) { (other <= result) == (other.at <= at) }
    }
  }

  Position { at, precedence: Kind.batch.precedence, id: Int.max_value() }
}
