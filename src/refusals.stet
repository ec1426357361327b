// The refusals that several routes give.
import error

// A 400 that names the body's field, or the parameter, that's at fault.
pub fn bad_field(field: Str, reason: error.Sentence) -> error.Error {
  error.with_field(error.bad_request(reason), field)
}
