// What a week's report is asked for. The library ignores a name that a query's record doesn't have,
// so a misspelled filter would give every material's rows. A report takes one of these types as its
// caller instead. They let in anyone who is signed in, and refuse such a name.
import error
import format
import url
import server/db { Tx }
import server/http { Request, SignedIn }
import server/owned
import server/verbs
import ./calendar { Monday }
import ./materials { Material }

// The fields of these two are all that a query may have.
data Filter is http.Query { material: materials.Name? = none }
type Paging = owned.Wanted<500>

const filter_names = format.names_of<Filter, http.InQuery>()
const paging_names = format.names_of<Paging, http.InQuery>()

// The material's name is private, so that no report can use it without finding it.
pub check WeekQuery { pub readonly monday: Monday, material: materials.Name? }

data WeekInputs { request: Request, monday: Monday, filter: Filter }

pub WeekQuery is verbs.Caller<Text> {
  checks = []
  fn admit(take _by: SignedIn<Text>, given: WeekInputs, edit _tx: verbs.NoDatabase) -> WeekQuery {
    check_names(given.request, filter_names)
    WeekQuery { monday: given.monday, material: given.filter.material }
  }
}

// Returns none if the report is of every material.
pub fn WeekQuery.only(self, edit tx: Tx) -> Material? { materials.find(edit tx, try @material) }

pub check PageQuery { pub readonly week: WeekQuery, pub readonly page: db.PageRequest }

data PageInputs { request: Request, monday: Monday, filter: Filter, paging: Paging }

pub PageQuery is verbs.Caller<Text> {
  checks = []
  fn admit(take _by: SignedIn<Text>, given: PageInputs, edit _tx: verbs.NoDatabase) -> PageQuery {
    check_names(given.request, filter_names + paging_names)
    week = WeekQuery { monday: given.monday, material: given.filter.material }
    PageQuery { week, page: given.paging.page() }
  }
}

fn check_names(request: Request, known: [Str]) {
  (_, query) = request.target().cut('?')
  for sent in url.parse_query(query else "") {
    if not known.has(sent.name) {
      refusal = error.bad_request("isn't a name that this report takes", code: "unknown_name")
      fail error.with_field(refusal, sent.name)
    }
  }
}
