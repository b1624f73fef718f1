// What the reads share in their queries.
import error
import url
import server/http
import server/owned

// Reads a list's page from the query string, by these names.
pub type Paging = owned.Wanted<100>
pub const paging_names: List<Str> = ["limit", "after"]

// Refuses a query that has any other name, or a name with no value. The exception is an empty
// `after`, which asks for the first page.
//
// The server library ignores a query's unknown names, and takes an empty value for none. A mistyped
// filter would then list lots that are held as if they were released. So every read calls this.
pub fn allow_only(request: http.Request, names: [Str]) {
  (_, query) = request.target().cut('?')
  for given in url.parse_query(query else "") {
    if not names.has(given.name) {
      fail error.with_field(error.bad_request("isn't a parameter of this route"), given.name)
    }

    if given.value.is_empty() and given.name != "after" {
      fail error.with_field(error.bad_request("needs a value"), given.name)
    }
  }
}
