// Draws prose that mostly follows the convention, and then puts slips in it. Text that's drawn
// evenly would nearly always be refused at its first word.
import random { Rng }
import ./date_model

// Returns one of `choices`, which have bars between them.
fn pick(edit rng: Rng, choices: Str) -> Text {
  all = choices.split('|').list()
  all[rng.below(all.size)]
}

const years = "1899|1900|1901|1901|1909|1910|2000|1904|100|9999|99|10000|0901"

fn draw_span(edit rng: Rng) -> List<Text> {
  year = pick(edit rng, years)
  month = pick(edit rng, "February|February|{date_model.months.join("|")}|Mar|march")
  day = pick(edit rng, "1|5|28|29|30|31|32|0|05")
  match rng.below(7) {
    0 => [
      pick(edit rng, "1st|2nd|3rd|11th|12th|13th|19th|20th|21st|99th|100th|0th|2th|18"),
      " ",
      "century",
    ]
    1 => [year, "s"]
    2 => [month, " ", year]
    3 => [day, " ", month, " ", year]
    4 => [month, " ", day, pick(edit rng, ", |, |,| , "), year]
    else => [year]
  }
}

fn draw_date(edit rng: Rng) -> List<Text> {
  var pieces = List<Text>()
  if rng.below(3) == 0 { pieces.append([pick(edit rng, "before|by|after"), " "]) }
  if rng.below(4) == 0 {
    pieces.append([pick(edit rng, "c.|ca.|circa"), pick(edit rng, " | |")])
  }

  pieces.append(draw_span(edit rng))
  if rng.below(4) == 0 { pieces.push("?") }
  pieces
}

pub fn draw_dates(edit rng: Rng) -> List<Text> {
  var pieces = List<Text>()
  if rng.below(4) == 0 { pieces.append([pick(edit rng, "from|until"), " "]) }
  pieces.append(draw_date(edit rng))
  if rng.below(2) == 0 {
    space = pick(edit rng, " | |")
    pieces.append([space, pick(edit rng, "-|–|until"), space])
    pieces.append(draw_date(edit rng))
  }

  pieces
}

// Joins the pieces, and half of the time first drops, repeats or adds one or two.
pub fn with_slips(edit rng: Rng, take pieces: List<Text>, strays: Str) -> Text {
  var changed = pieces
  for _ in 0..max(rng.below(4) - 1, 0) {
    at = rng.below(changed.size)
    match rng.below(4) {
      0 => changed[at] = ""
      1 => changed[at] = changed[at].repeat(2)
      else => changed[at].add(pick(edit rng, strays))
    }
  }

  changed.join("")
}
