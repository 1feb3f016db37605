// Decides what a period after an unquoted word means.
import ./words { Kind }

// Where a word is in its name, or in its part of a place.
pub type Position =
  | first
  | after_title        // as Theo is in Mrs. Theo
  | after_link         // as Mrs is in Mr. and Mrs
  | after_proper_word  // as St is in Bond St, or anything is after a name's comma

// What follows the period.
pub type Next =
  | comma
  | semicolon_or_note
  | joiner          // a word that no owner begins with, such as & or a last Ltd
  | opening_suffix  // a suffix that one could begin with, as in Cie Générale
  | lower_case
  | capital  // or anything else that has no case
  | quote
  | end

pub type Role =
  | in_word     // It's part of the name or place.
  | ends_entry  // It's a gap, or at the end of the paragraph it's the last period.
  | in_word_and_ends_record
  | unclear

// Whether this could be the first word of another owner's unquoted name.
spec fn Next.could_be_owner(self) -> Bool { self is :capital | :lower_case | :opening_suffix }

// What a word allows its period to mean.
type Class =
  | leading  // an abbreviation that comes before more of the name, as in Mrs. Lee
  | closing  // one that may be the last word, as in Lee & Co.
  | two_way  // one that's read either way, as in Charles I. Lee or Bond St. Lee
  | suspect
  | full

// A name's first word is suspect, and so is a short one after a title, since that's where an
// abbreviation that isn't listed would usually be, as in Cav. Rossi or Dr. med. Roth.
table classify(kind: Kind, is_in_name: Bool, position: Position) -> Class {
  :initial                                  | true | _                                     => :leading
  :numeral                                  | true | :first                                => :leading
  :joined_initials or :title                | true | :first or :after_title or :after_link => :leading
  :prefix                                   | _    | :first or :after_title or :after_link => :leading
  :joined_initials or :suffix               | _    | _                                     => :closing
  :initial or :numeral or :title or :prefix | _    | _                                     => :two_way
  :suspect                                  | _    | _                                     => :suspect
  :short or :full                           | true | :first                                => :suspect
  :short                                    | true | :after_title                          => :suspect
  :short or :full                           | _    | _                                     => :full
}

table role_by_class(class: Class, next: Next) -> Role {
  _                                | :comma                        => :in_word
  :leading or :closing or :two_way | :semicolon_or_note or :joiner => :in_word
  :leading                         | :lower_case or :capital       => :in_word
  :leading                         | :opening_suffix               => :in_word
  :closing                         | :end                          => :in_word_and_ends_record
  :suspect or :full                | :end                          => :ends_entry
  :full                            | :capital or :quote            => :ends_entry
  _                                | _                             => :unclear
}

pub fn role(kind: Kind, is_in_name: Bool, position: Position, next: Next) -> Role {
  // No gap is invented: only a full word is ever followed by one.
  claim if result == :ends_entry and next != :end {
    kind is :short | :full and next is :capital | :quote
  }

  // No gap is hidden: a full word only keeps its period before a comma, where no gap could be.
  claim if kind is :short | :full and next != :comma { result is :ends_entry | :unclear }

  // Nor does a word that can end a name, such as Jr., run on into what could be the next owner.
  claim if kind == :suffix and (next.could_be_owner() or next == :quote) { result == :unclear }

  // A place can be the last thing before a gap, so there only a prefix that begins it, or follows a
  // title or a linking word, runs on into another word: St. Louis, but not London W. Bob Ray.
  claim if not is_in_name and next.could_be_owner() and result == :in_word {
    kind == :prefix and position != :after_proper_word
  }

  // What has come to a proper word could be a whole name, so only an initial runs on from there,
  // and not the I of Charles I. or the Sen of Amartya Sen.
  claim if position == :after_proper_word and next.could_be_owner() and result == :in_word {
    kind == :initial and is_in_name
  }

  // Nothing runs on into a quoted name, or loses the period that ends the record.
  claim if next is :quote | :end { result != :in_word }
  claim if result == :in_word_and_ends_record {
    next == :end and kind is :suffix | :joined_initials
  }

  // Where an unlisted abbreviation would usually be, no word is trusted to be a full one.
  claim if is_in_name and next != :end and result == :ends_entry {
    position != :first and (position != :after_title or kind == :full)
  }

  // The ordinary cases aren't refused.
  claim if next == :comma { result == :in_word }
  claim if kind == :initial and is_in_name and next == :capital { result == :in_word }
  claim if kind == :full and position != :first and next == :capital { result == :ends_entry }
  claim if kind == :short and position == :after_proper_word and next == :capital {
    result == :ends_entry
  }

  role_by_class(classify(kind, is_in_name, position), next)
}

test "a period that could be read in two ways is unclear" {
  expect role(:numeral, true, :after_proper_word, :capital) == :unclear  // Charles I. Ann Lee
  expect role(:prefix, false, :after_proper_word, :capital) == :unclear  // Bond St. Ann Lee
  expect role(:joined_initials, false, :first, :capital) == :unclear     // Washington, D.C. Ann Lee
  expect role(:full, true, :first, :capital) == :unclear                 // Cav. Rossi
  expect role(:initial, true, :after_proper_word, :end) == :unclear      // Madame B.
}
