// Refuses a query name that its route doesn't take. The library would ignore it, and so answer a
// question that wasn't asked.
import error
import url
import server/http

// These have to agree with the handlers' inputs.
table names_to_get(route: Str) -> Str {
  "/accounts" or "/closed-periods" or "/companies" or "/entries/:id/history" => "after limit"
  "/entries"         => "after limit company from through"
  "/profit-in-stock" => "period_end"
  "/stock"           => "after limit company date item"
  else               => ""
}

pub fn check_known(request: http.Request) {
  query = request.target().cut('?').1 else return
  known = if request.method == "GET" or request.method == "HEAD" {
    names_to_get(request.route())
  } else {
    ""
  }

  for param in url.parse_query(query) {
    if not known.words().has(param.name) {
      fail error.with_field(
        error.bad_request("isn't a known field", code: "unknown_name"),
        param.name,
      )
    }
  }
}
