// A change waits for its font's lock with a database connection in hand. So only a few for each
// font get that far, and the rest wait here, which leaves connections for everyone else.
import error
import server/http
import server/slots
import ./access { Bearer }

// It's more than one, since a change keeps its place while a large body arrives.
const places_per_font = 3

// How long a request about one font may take, with all its waits.
pub const time_limit = 3m

pub data ByFont {}

pub ByFont is http.Order<Bearer> {
  fn answer(
    self,
    edit arrived: http.Arrived<Bearer>,
    steps: http.OrderSteps<Bearer>,
  ) -> http.Response {
    arrived.require_path()
    route = arrived.require_route()
    font = changed_font(arrived, route) else return arrived.run(steps, route)
    arrived.require_caller()
    slots.run_when_free(
      "font {font}",
      () => places_per_font,
      time_limit,
      () => arrived.run(steps, route),
    ) else fail error.unavailable(code: "font_busy")
  }
}

fn changed_font(arrived: http.Arrived<Bearer>, route: http.Match) -> Int? {
  is_read = arrived.request().method is "GET" | "HEAD"
    or arrived.pattern(route) == "/fonts/:font_id/previews"
  if is_read { return none }
  values = arrived.values(route)
  (_, id) = try values.first_where(((name, _)) => name == "font_id")
  id.to_int()
}
