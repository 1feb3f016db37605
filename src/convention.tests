// The word lists as CONVENTION.md gives them, so that tests hold the program to the document.

const document: [u8] = embed "../CONVENTION.md"

// Returns the words between `opening`, which has to be there just once, and the next `closing`.
fn words_between(opening: Str, closing: Str) -> List<Text> {
  text = document.utf8_lossy()
  [_, rest] = text.split_text(opening).list() else panic("CONVENTION.md says that once")
  rest.cut_text(closing).0.words().map(word => "{word}")
}

pub const titles = words_between("| Title |", "|")
pub const prefixes = words_between("| Prefix |", "|")
pub const suffixes = words_between("| Suffix |", "|")
pub const abbreviations = titles + prefixes + suffixes
pub const after_comma = words_between("\n> ", "\n")

// The other words of rule 2, which are written as code there.
pub const joiners = words_between("a note, a suffix,", "comes next")
  .filter(word => word.starts_with("`"))
  .map(word => "{word.trim_suffix(",").trim_chars("`")}")
