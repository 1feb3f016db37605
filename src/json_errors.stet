// Turns the JSON library's errors into diagnostics that point to the right spot.
import json
import ./dates { Span }
import ./diagnostics { Diagnostic }

pub fn diagnose(text: Str, error: json.Error) -> Diagnostic {
  // An error that has no offset is about the text as a whole.
  extra_field_in_span(text, error) else Diagnostic { at: error.offset else 0, message: "{error}" }
}

// A date's `when` is a Span, which is written as an object with one field. If it has more, the
// library blames the value of the first, however good that is. This blames the whole object.
fn extra_field_in_span(text: Str, error: json.Error) -> Diagnostic? {
  object_path = error.path.cut_last('.').0
  if not object_path.ends_with(".when") { return none }

  // Only its name comes between the first field's value and the object's opening brace. A good
  // field has no brace or comma in it, so the nearest of each are at its two ends.
  opening = try text[..try error.offset].find_last('{')
  with_first_field_only = text[opening..].cut(',').0 + "}"

  // If that's refused too, the field really is wrong, and the library has said why.
  _ = json.decode_strict<Span>(with_first_field_only) catch _ { return none }
  Diagnostic { at: opening, message: "\"{object_path}\": takes exactly one field" }
}
