// A change waits for its font's lock with a database connection in hand. So only one for each font
// gets that far, in only so many fonts. The rest wait here, which leaves connections for reads.
import error
import settings
import server/http
import server/slots

// How long a request about one font may take once its body has arrived, with all its waits.
pub const time_limit = 3m

// How many fonts can be changed at once.
pub type Places { count: Int }

// Transactions may use all but two of the connections, and changes get half of those.
pub fn Places.from_settings() -> Places {
  connections = settings.int("SQL_POOL", 1) else 16
  Places { count: max((connections - 2) / 2, 1) }
}

// The font's own turn comes first, so that a busy font takes just one of the shared places.
pub fn in_turn<E>(font: Int, work: fn() -> http.Response fails E) -> http.Response {
  places = settings.Given<Places>.get().count
  in_place("font {font}", 1, () => in_place("fonts", places, work))
}

fn in_place<E>(queue: Str, places: Int, work: fn() -> http.Response fails E) -> http.Response {
  slots.run_when_free(queue, () => places, time_limit, work)
    else fail error.unavailable(code: "font_busy")
}
