// What several routes' requests and replies have in common.
import error
import server/http { Request, Response }

pub type PageSize = Int where 1 <= it <= 200

// Refuses to add something a second time, and says where the first one is.
pub fn duplicate_of(request: Request, location: Str) -> Response {
  failure = error.conflict("That has been added already.", code: "duplicate")
  http.coded_errors(request, failure).header("location", location)
}
