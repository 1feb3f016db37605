// Returns why a timeline with these owners is refused.
fn refusal(owners: Str) -> Text {
  _ = from_json(`[{"owners":[` + owners + "]}]") catch e { return "{e}" }
  "accepted"
}

fn owner_refusal(fields: Str) -> Text { refusal(`{"name":"Ann","then":"end",` + fields + "}") }

test "JSON leaves out what an owner doesn't have" {
  timeline = Timeline { owners: [Owner { name: "Ann", place: "Rome", then: :end }] }
  expect json.encode(timeline) == `{"owners":[{"name":"Ann","place":"Rome","then":"end"}]}`
  expect from_json(to_json([timeline])) == [timeline]
}

test "every owner says what came next, and only the last one ends the record" {
  expect refusal(`{"name":"Ann","then":"direct"},{"name":"Bob","then":"end"}`) == "accepted"
  expect refusal(`{"name":"Ann"}`).contains("then")
  expect refusal(
    each(
      "",
      `{"name":"Ann","then":"possible_gap"}`,
      `{"name":"Ann","then":"end"},{"name":"Bob","then":"end"}`,
    )
  ).contains("must finish with")
}

test "what prose couldn't say is refused" {
  expect owner_refusal(`"place":` + json.quote(each("", " a", "a ", "a  b", "a\nb", "a\u{85}")))
    .contains("must be one line")
  expect owner_refusal(`"name_notes":["a"]`).contains("can only have name_notes")
  expect owner_refusal(`"place":"Rome","place_notes":["a"]`).contains("can only have place_notes")
  expect owner_refusal(`"acquired":{"when":{"year":1902}},"released":{"when":{"year":1901}}`)
    .contains("released date before")
  expect owner_refusal(`"acquired":{"when":{"year":99}}`).contains("100 to 9999")
  expect owner_refusal(`"acquired":{"when":{"decade":1925}}`).contains("ends in 0")
  expect owner_refusal(`"acquired":{"when":{"day":"0099-01-01"}}`).contains("year 100 or later")
}

test "a misspelled or repeated field is refused" {
  expect owner_refusal(`"acquired":{"when":{"year":1901},"uncertian":true}`).contains("uncertian")
  expect owner_refusal(`"acquired":{"when":{"year":1901},"uncertain":true,"uncertain":false}`)
    .contains("uncertain")
}

test "text that looks like half a surrogate pair is just text" {
  name: Phrase = each(`\ud83d`, `\\ud83d`, `"\udc00`, "😀")
  timeline = Timeline { owners: [Owner { name, then: :end }] }
  expect from_json(to_json([timeline])) == [timeline]
}
