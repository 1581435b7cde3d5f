// Refusing a request for what's in one of its fields.
import error

// A 400 that names the field, as in "stalls[0].corner".
pub fn field(name: Str, take reason: error.Sentence) -> error.Error {
  error.with_field(error.bad_request(reason), name)
}
