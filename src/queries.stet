// The names that a report's query may have. The library ignores any other, so a misspelled filter
// would give every material's rows.
import error
import url
import server/http { Request }

pub fn check_unpaged(request: Request) { check_names(request, ["material"]) }

pub fn check_paged(request: Request) { check_names(request, ["material", "limit", "after"]) }

fn check_names(request: Request, known: [Str]) {
  (_, query) = request.target().cut('?')
  for sent in url.parse_query(query else "") {
    if not known.has(sent.name) {
      refusal = error.bad_request("isn't a name that this report takes", code: "unknown_name")
      fail error.with_field(refusal, sent.name)
    }
  }
}
