// A slow, plain reading of the prose in CONVENTION.md. It shares only its types with the program,
// and has to stay that way, or one slip would change both. Where the program looks ahead as it
// goes, this cuts the whole paragraph into tokens first.
import unicode
import ./convention
import ./date_model
import ./dates { Date }
import ./timelines { Owner, Then }
import ./word_model { Sequel }
import ./wording { Phrase }

// The mistake has to be pointed to between these two offsets, or at one of them.
pub data Refused { from: Size, to: Size }

type Kind =
  | bare  // a run of anything but white space and what begins the tokens below
  | comma
  | semicolon
  | quoted(Phrase?)  // none if it's empty, never closed or wrongly escaped
  | note(Phrase?)
  | end

data Token { kind: Kind, text: Text, at: Size, is_spaced: Bool }

fn Token.refusal(self) -> Refused { Refused { from: @at, to: @at + max(@text.size - 1, 0) } }

// Returns the unquoted word that the token begins with, or "" if it doesn't begin with one.
fn Token.first_word(self) -> Text {
  if @text.starts_with(".") { return "" }
  unicode.split_prefix_where(@text, c => word_model.is_allowed(c)).0
}

// Returns the size and the content of the quotes or the note that `rest` begins with.
fn enclosure_in(rest: Str, open: Char, close: Char) -> (Size, Phrase?) {
  var content = "", depth = 1, is_escaped = false, is_right = true
  for (at, c) in unicode.char_indices(rest[1..]) {
    if is_escaped {
      is_right = is_right and [open, close, '\\'].has(c)
    } else if c == close or c == open {
      depth += if c == close { -1 } else { 1 }
    }

    if depth == 0 {
      tidied = content.words().list().join(" ")
      return (at + 2, if is_right and tidied != "" { tidied } else { none })
    }

    is_escaped = c == '\\' and not is_escaped
    if not is_escaped { content.push_char(c) }
  }

  (rest.size, none)
}

const bare_ends = ascii_set(" \t\r\n,;(\"")

fn tokens_of(paragraph: Str) -> List<Token> {
  var tokens = List<Token>(), rest = paragraph
  while rest.trim_start() != "" {
    is_spaced = rest != rest.trim_start()
    rest = rest.trim_start()
    (size, kind): (Size, Kind) = match rest[0] {
      ',' => (1, :comma)
      ';' => (1, :semicolon)
      '"' => {
        (length, content) = enclosure_in(rest, '"', '"')
        (length, :quoted(content))
      }
      '(' => {
        (length, content) = enclosure_in(rest, '(', ')')
        (length, :note(content))
      }
      else => (rest.find_in_or_end(bare_ends), :bare)
    }

    tokens.push(Token { kind, text: rest[..size], at: paragraph.size - rest.size, is_spaced })
    rest = rest[size..]
  }

  tokens + [Token { kind: :end, text: "", at: paragraph.size, is_spaced: true }]
}

// The tokens that are left, of which the last is always `end`.
data Model { paragraph: Text, tokens: List<Token> }

fn Model.token(self, ahead: Int = 0) -> Token { @tokens[min(ahead, @tokens.size - 1)] }

fn Model.advance(edit self) -> Token { @tokens.remove(0) }

// Gives back the period that `token` ended with, to be read as the end of an entry.
fn Model.put_back_period(edit self, token: Token) {
  at = token.at + token.text.size - 1
  @tokens.insert(0, Token { kind: :bare, text: ".", at, is_spaced: false })
}

fn Model.sequel(self) -> Sequel {
  match @token().kind {
    :bare => {
      word = @token().first_word()
      :word(word, if word == @token().text { @token(1).first_word() } else { "" })
    }
    :comma => :comma
    :semicolon => :semicolon
    :quoted(_) => :quote
    :note(_) => :note
    :end => :nothing
  }
}

fn Model.is_at_comma_word(self) -> Bool {
  @token().kind is :comma and convention.after_comma.has(@token(1).text.trim_suffix("."))
}

// Reads a name, or one part of a place.
fn Model.phrase(edit self, is_in_name: Bool) -> Text {
  if @token().kind is :quoted(content) {
    token = @advance()
    return content else fail token.refusal()
  }

  var text = "", previous: Text? = none
  loop {
    if @token().kind is not :bare or not word_model.is_word(@token().text) {
      fail @token().refusal()
    }

    word = @advance()
    text.add(word.text)
    if word.text.strip_suffix(".") is some(stem) {
      meaning = word_model.meaning_of_period(stem, is_in_name, previous, @sequel())
      if meaning is :error {
        fail Refused { from: word.at + stem.size, to: word.at + stem.size }
      }

      if meaning is not :part_of_word {
        @put_back_period(word)
        return if meaning is :gap_or_end { text.trim_suffix(".") } else { text }
      }
    }

    previous = word.text
    if is_in_name and @is_at_comma_word() {
      text.add(@advance().text)
      previous = "{word.text},"
    } else if @token().kind is not :bare {
      return text
    }

    text.add(" ")
  }
}

fn Model.notes(edit self) -> List<Phrase> {
  var notes = List<Phrase>()
  while @token().kind is :note(content) {
    token = @advance()
    notes.push(content else fail token.refusal())
  }

  notes
}

// Returns true if there's a comma next, and what follows it "is read as dates".
fn Model.is_at_dates(self) -> Bool {
  text = @paragraph[@token(1).at..]
  (word, rest) = unicode.split_prefix_where(text, c => unicode.is_letter(c))
  is_before_number = rest.trim_start().get(0) is some('0'..='9')
  @token().kind is :comma
    and (text.get(0) is some('0'..='9' | '?')
      or (date_model.months.has(word) and is_before_number)
      or word is "from" | "until" | "before" | "by" | "after" | "circa"
      or (word is "c" | "ca" and rest.starts_with(".")))
}

// The dates are all that comes before a note, a semicolon or a period that isn't that of c. or ca.
fn Model.dates(edit self) -> (Date?, Date?) {
  from = @token().at
  var to = from
  while @token().kind is :bare | :comma {
    token = @advance()
    to = token.at + token.text.size
    if token.text.ends_with(".")
        and not token.text.ends_with("c.")
        and not token.text.ends_with("ca.") {
      @put_back_period(token)
      to -= 1
      break
    }
  }

  text = @paragraph[from..to]
  found = date_model.dates_in(text) else fail Refused { from, to: @token().at }
  if text != text.trim() { fail Refused { from: to, to } }
  found
}

fn Model.terminator(edit self, entry_end: Size) -> Then {
  if @token().kind is :end { fail Refused { from: entry_end, to: entry_end } }

  terminator = @advance()
  if terminator.kind is :semicolon { return :direct }
  if terminator.text != "." or terminator.is_spaced or not @token().is_spaced {
    fail terminator.refusal()
  }

  if @token().kind is :end { :end } else { :possible_gap }
}

fn Model.entry(edit self) -> Owner {
  name: Phrase = @phrase(is_in_name: true)
  var notes: List<List<Phrase>> = [@notes()]
  var place: Phrase? = none, dates: (Date?, Date?) = (none, none)

  var parts = List<Text>()
  while @token().kind is :comma and not @is_at_dates() {
    if @is_at_comma_word() { fail @token(1).refusal() }
    _ = @advance()
    if @token().text.chars.first() is some(c) and unicode.is_lower(c) {
      fail Refused { from: @token().at, to: @token().at }
    }

    parts.push(@phrase(is_in_name: false))
  }

  if not parts.is_empty() {
    place = parts.join(", ")
    notes.push(@notes())
  }

  if @token().kind is :comma {
    _ = @advance()
    dates = @dates()
    notes.push(@notes())
  }

  Owner {
    name,
    name_notes: if notes.size > 1 { notes[0] } else { [] },
    place,
    place_notes: if notes.size > 2 { notes[1] } else { [] },
    acquired: dates.0,
    released: dates.1,
    notes: notes[notes.size - 1],
    then: @terminator(@paragraph.trim_end().size),
  }
}

const footnote_marks: List<Text> = List.filled_by(99, index => "[{index + 1}]")

// Returns the size of the quotes or the note that `rest` begins with, or else of its first
// character. One that's unclosed or wrongly escaped takes in all the rest.
fn protected_size(rest: Str, open: Char) -> Size {
  if open is not '"' | '(' { return open.utf8_size() }

  close = if open == '(' { ')' } else { '"' }
  (size, content) = enclosure_in(rest, open, close)
  is_empty = rest[1..].trim_start().starts_with("{close}")
  if content is none and not is_empty { rest.size } else { size }
}

// Whether `rest` begins with "a comma, a dash, a slash or `&`" that stands alone before a mark.
fn goes_on_with_list(rest: Str) -> Bool {
  [",", "-", "–", "/", "&"].any(separator => {
    after = rest.strip_prefix(separator) else return false
    footnote_marks.any(mark => after.trim_start().starts_with(mark))
  })
}

// Returns the offsets of the bytes that are left once the footnote marks have gone.
fn offsets_kept(paragraph: Str) -> List<Size> {
  var kept = List<Size>(), at = 0
  while paragraph.decode_char(at) is some((c, _)) {
    rest = paragraph[at..]
    mark = footnote_marks.first_where(mark => rest.starts_with(mark)) else {
      end = at + protected_size(rest, c)
      for offset in at..end { kept.push(offset) }
      at = end
      continue
    }

    begins_line = paragraph[..at].split('\n').last()?.is_blank() == true
    runs_on = rest.decode_char(mark.size) is some((next, _))
      and unicode.category(next).label is "Lu" | "Ll" | "Lt" | "Lm" | "Lo" | "Nd"
    if begins_line or runs_on { fail Refused { from: at, to: at } }

    sequel = rest[mark.size..].trim_start()
    if goes_on_with_list(sequel) {
      fail Refused { from: paragraph.size - sequel.size, to: paragraph.size - sequel.size }
    }

    while paragraph[kept[kept.size - 1]] is ' ' | '\t' { _ = kept.pop() }
    at += mark.size
  }

  kept
}

pub fn owners_in(paragraph: Str) -> List<Owner> {
  for (at, c) in unicode.char_indices(paragraph) {
    is_space = c is '\t' | '\n' or paragraph[at..].starts_with("\r\n")
    if unicode.category(c).label is "Cc" | "Zl" | "Zp" and not is_space {
      fail Refused { from: at, to: at }
    }
  }

  kept = offsets_kept(paragraph)
  text = kept.map(at => paragraph[at]).utf8_lossy()
  origins = kept + [paragraph.size]

  var model = Model { paragraph: text, tokens: tokens_of(text) }, owners = List<Owner>()
  while owners.last()?.then != :end {
    owners.push(model.entry() catch refused {
      fail Refused { from: origins[refused.from], to: origins[refused.to] }
    })
  }

  owners
}
