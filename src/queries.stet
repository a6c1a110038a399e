// Refusing a query parameter that its route doesn't take, which the library would ignore.
import error
import url
import server/http

const paging: List<Text> = ["after", "limit"]

// The fields of each GET route's `http.Query` records. A route that isn't listed takes none, and
// nor does a write.
fn parameters_of(pattern: Str) -> List<Text> {
  match pattern {
    "/schools" | "/accounts" | "/apps" | "/classrooms" | "/licenses" => paging
    "/classrooms/:id/readiness" | "/tablets/:id/students" => paging
    "/carts" | "/students" => paging + ["classroom_id"]
    "/tablets" => paging + ["cart_id", "serial", "condition"]
    "/transfers" => paging + ["status"]
    "/transfers/:id/preview" => ["classroom_id", "cart_id", "damaged_ids", "missing_ids"]
    else => []
  }
}

// The usual order of refusals, with this one just after the 401. It comes before the handler, so it
// can't depend on any row. A health check doesn't come this way.
pub data Strict {}

pub Strict is http.Order<Text> {
  fn answer(self, edit arrived: http.Arrived<Text>, steps: http.OrderSteps<Text>) -> http.Response {
    arrived.require_path()
    route = arrived.require_route()
    arrived.require_caller()
    taken: List<Text> = if route.writes { [] } else { parameters_of(arrived.pattern(route)) }
    check_query(arrived.request().target(), taken)
    arrived.run(steps, route)
  }
}

fn check_query(target: Str, taken: [Text]) {
  query = target.cut('?').1 else return
  unknown = url.parse_query(query).first_where(each => not taken.has(each.name)) else return
  refusal = error.bad_request("isn't a parameter of this route", code: "unknown_name")
  fail error.with_field(refusal, unknown.name)
}
