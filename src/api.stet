// The parts of requests and replies that several routes share.
import error
import json { Json }
import ./units { Name, Volume }

// The reply to a write that adds an entry or a batch.
pub data Recorded is Json { id: Int }

// A pour, as a top-up takes it and a recommendation gives it.
pub data Addition { solution: Name, ml: Volume }

pub fn name_taken() -> error.Error { error.conflict("that name is taken", code: "name_taken") }

// Refuses a body that names something which isn't there.
pub fn unknown(name: Name, what: Literal) -> error.Error {
  error.with_field(error.new(422, "isn't a known {what}", code: "unknown_{what}"), name)
}
