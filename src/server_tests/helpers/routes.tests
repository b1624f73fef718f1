// Every route, for the tests that try them all. A new route has to be added here.

// Each route that writes, and the role that it's for.
pub const writes: List<(Text, Text)> = [
  ("/accounts", "admin"),
  ("/accounts/2/token", "admin"),
  ("/ingredients", "engineer"),
  ("/solutions", "engineer"),
  ("/tanks", "engineer"),
  ("/tanks/plate/recipes", "engineer"),
  ("/recipes/1/void", "engineer"),
  ("/tanks/plate/top-ups", "operator"),
  ("/top-ups/1/void", "operator"),
  ("/tanks/plate/drains", "operator"),
  ("/drains/1/void", "operator"),
  ("/tanks/plate/readings", "operator"),
  ("/readings/1/void", "operator"),
  ("/batches", "operator"),
  ("/batches/1/void", "operator"),
  ("/tanks/plate/measurements", "lab"),
  ("/measurements/1/void", "lab"),
]

// Each route that reads, and the parameters that it takes. All but the first are for every role.
pub const reads: List<(Text, List<Text>)> = [
  ("/accounts", ["limit", "after"]),
  ("/ingredients", ["limit", "after"]),
  ("/solutions", ["limit", "after"]),
  ("/tanks", ["limit", "after"]),
  ("/tanks/plate", ["at"]),
  ("/tanks/plate/entries", ["from", "to", "limit", "after"]),
  ("/tanks/plate/recommendation", ["at"]),
  ("/entries/1", []),
  ("/batches", ["name", "tank", "from", "to", "out_of_range", "limit", "after"]),
  ("/batches/1", []),
]
