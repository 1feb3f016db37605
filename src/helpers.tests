// Helpers for the tests of more than one module.
import ./dates { Date, Year }
import ./mistakes { Mistake, Problem }
import ./reader

pub fn year(number: Year) -> Date { Date { when: :year(number) } }

// Checks that the paragraph is refused. The ^ is at the spot that the mistake has to point to.
pub fn expect_mistake(with_caret: Str, problem: Problem) {
  at = with_caret.find_or_end('^')
  expect reader.read_paragraph(with_caret.replace("^", "")) fails Mistake { at, problem }
}
