// The server library ignores a query's unknown names, so a misspelt filter would give everything.
// This refuses them, as the library does in a body.
import error
import format
import url
import server/db
import server/http
import server/owned

pub const names_of<T: http.Query>: List<Str> = format.names_of<T, http.InQuery>()

pub fn check_names(request: http.Request, taken: [Str]) {
  (_, query) = request.target().cut('?')
  for param in url.parse_query(query else return) {
    if not taken.has(param.name) {
      unknown = error.bad_request("isn't a known field", code: "unknown_name")
      fail error.with_field(unknown, param.name)
    }
  }
}

// Returns the page that's asked for, if the query names nothing else but `filters`.
pub fn page<most>(
  request: http.Request,
  paging: owned.Wanted<most>,
  filters: [Str] = [],
) -> db.PageRequest {
  check_names(request, names_of<owned.Wanted<most>> + filters)
  paging.page()
}
