// What several routes' requests and replies have in common.
import error
import server/http { Request, Response }
import ./state { State }

pub type PageSize = Int where 1 <= it <= 200

// `from` is the `next` of the page before.
pub data Paging is http.Query { from: Text = "", limit: PageSize = 50 }

pub fn check_parish(state: State, id: Str) {
  if not state.parishes.has(id) {
    fail error.with_field(
      error.bad_request("isn't a parish's id", code: "no_such_parish"),
      "parish",
    )
  }
}

// Refuses to add something a second time, and says where the first one is.
pub fn duplicate_of(request: Request, location: Str) -> Response {
  failure = error.conflict("That has been added already.", code: "duplicate")
  http.coded_errors(request, failure).header("location", location)
}
