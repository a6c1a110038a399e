// Refusing a query parameter that its route doesn't take, which the library would ignore. A route
// takes the fields of its handler's `http.Query` records, if it's added with `router.get`. One
// that's added in any other way takes none.
import error
import format
import json
import runs
import serving
import url
import server/db { Tx }
import server/http { Input }
import server/marks
import server/verbs { Caller, Route, Verbs }

// ## What a handler takes

// The names that one of a handler's inputs reads from the query.
pub trait QueryNames { const names: List<Str> }

every http.Query is QueryNames {
  names = format.names_of<Self, http.InQuery>()
}

every other type is QueryNames {
  names = []
}

const names_in<Inputs: record of Input + QueryNames>: List<Str> = {
  var names = List<Str>()
  for part<F> in Inputs { names.extend(F.names) }
  names
}

// ## Adding routes
// The library's router can't say what a route takes, so the routes are added twice as the server
// starts: to the router, which serves them, and to a `Strict`, which notes their parameters.

pub trait Routes: Verbs { note_parameters(edit self, route: Str, names: [Str]) }

// It's the library's `query`, with the handler's query parameters allowed.
pub inline fn Routes.get<W: Caller<Self.Id>, Inputs: record of Input + QueryNames, R: http.Reply>(
  edit self,
  route: Route<http.Reads, Self.Id, W, Inputs, R>,
  handler: readonly fn(
    W,
    edit Tx,
    ..Inputs,
  ) -> R fails error.Error | json.Error allowing serving.Reads and marks.Markup,
) {
  from handler

  @note_parameters(route.text(), names_in<Inputs>)
  @query(route, handler)
}

pub http.Router<C: Copy + Owned> is Routes {
  fn note_parameters(edit self, _route: Str, _names: [Str]) {}
}

// The parameters that each route takes, by its method and its path, as in "GET /tablets/:id".
pub type Strict { taken: Map<Text, List<Text>> }

// No handler is run, but the language still asks for a scope to declare them in.
pub fn Strict.new(add_routes: scope fn(edit Strict)) -> Strict {
  var strict = Strict { taken: Map() }
  runs.scope(() => add_routes(edit strict))
  strict
}

pub Strict is Verbs {
  Id = Text
  fn add(edit self, _to: fn(edit http.Router<Text>)) {}
}

pub Strict is Routes {
  fn note_parameters(edit self, route: Str, names: [Str]) {
    @taken[route] = names.map(name => "{name}")
  }
}

// ## Refusing the rest

// The usual order of refusals, with this one just after the 401. It comes before the handler, so it
// can't depend on any row. A health check doesn't come this way.
pub Strict is http.Order<Text> {
  fn answer(self, edit arrived: http.Arrived<Text>, steps: http.OrderSteps<Text>) -> http.Response {
    arrived.require_path()
    route = arrived.require_route()
    arrived.require_caller()
    if arrived.request().target().cut('?').1 is some(query) {
      method = if route.method == "HEAD" { "GET" } else { route.method }
      check_query(query, @taken.get("{method} {arrived.pattern(route)}") else [])
    }

    arrived.run(steps, route)
  }
}

fn check_query(query: Str, taken: [Text]) {
  unknown = url.parse_query(query).first_where(each => not taken.has(each.name)) else return
  refusal = error.bad_request("isn't a parameter of this route", code: "unknown_name")
  fail error.with_field(refusal, unknown.name)
}
