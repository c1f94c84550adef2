// Requests that carry a list of things to save together.
import error
import server/http

pub const options = http.Options { max_body: 1 << 20 }

// If `action` fails, the error says which entry of the list `field` it was for.
pub fn for_each<T>(field: Str, entries: [T], action: fn(T) fails error.Error) {
  for index, entry in entries {
    action(entry) catch e { fail error.with_field(e, "{field}[{index}]") }
  }
}
