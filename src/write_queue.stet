// A write holds one of the database's connections while it waits for its `access.Turn`. So only a
// few are let in at once, and the rest wait here, which leaves connections for everyone else.
import error
import settings
import server/http
import server/slots

pub const max_body = 65_536

// An entry that's dated long ago has all of the later ones to work out again, and any other write
// may have to wait for that.
pub const time_limit = 10m

pub type WriteQueue { max_let_in: Int }

// Writes get half of the connections that transactions can use, which are all but two.
pub fn WriteQueue.from_settings() -> WriteQueue {
  connections = settings.int("SQL_POOL", 1, 1024) else 16
  WriteQueue { max_let_in: max((connections - 2) / 2, 1) }
}

pub WriteQueue is http.Order<Text> {
  fn answer(self, edit arrived: http.Arrived<Text>, steps: http.OrderSteps<Text>) -> http.Response {
    route = arrived.require_route()
    takes_turn = route.writes and not arrived.pattern(route).starts_with("/accounts")
    if not takes_turn { return arrived.run(steps, route) }

    // These come first, so that neither a stranger nor a slow client can hold a place.
    arrived.require_caller()
    arrived.read_body(steps, max_body)

    slots.run_when_free("writes", () => @max_let_in, time_limit, () => arrived.run(steps, route))
      else fail error.new(503, "other writes took too long", code: "busy")
  }
}
