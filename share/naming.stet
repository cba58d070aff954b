// How tags and species are compared, and what text is blank. People write one tag in many ways, and
// a tree that went by two spellings could count twice.
import text_search
import unicode

type CharKind = letter | digit | separator

// An accent or a vowel sign is part of the letter that it follows.
fn kind_of(char: Char, previous: CharKind) -> CharKind {
  if unicode.is_letter(char) or (previous == :letter and unicode.mark_category(char) is not none) {
    :letter
  } else if unicode.is_digit(char) {
    :digit
  } else {
    :separator
  }
}

// Returns the id of the tree that has this tag: its runs of letters and digits, in upper case and
// without leading zeros, joined by hyphens. It's empty if the tag has neither.
pub fn tree_id(tag: Str) -> Text {
  var spaced = "", previous = CharKind.separator
  for char in in_plain_capitals(tag).chars {
    kind = kind_of(char, previous)
    if kind != previous { spaced.push(' ') }
    if kind != :separator { spaced.push_char(char) }
    previous = kind
  }

  unicode.words(spaced).map(run => without_leading_zeros(run)).join("-")
}

// Leaves out what's invisible, and writes any script's digits as 0 to 9.
fn in_plain_capitals(tag: Str) -> Text {
  var plain = ""
  for char in tag.chars {
    if unicode.is_default_ignorable(char) { continue }
    if unicode.digit_value(char) is some(digit) {
      plain.add("{digit}")
    } else {
      plain.push_char(char)
    }
  }

  // Folding comes first, since a few letters have two capitals, such as ẞ and SS.
  unicode.nfkc(unicode.upper(unicode.fold_full(unicode.nfkd(plain))))
}

fn without_leading_zeros(run: Str) -> Text {
  (_, rest) = unicode.split_prefix_where(run, char => char == '0')
  if rest.is_empty() { "0" } else { rest }
}

// Two names are of the same species if they have the same key.
pub fn species_key(name: Str) -> Text {
  // A pasted name may hold characters that nobody can see, such as a soft hyphen.
  visible = unicode.split_where(name, unicode.is_default_ignorable).join("")
  unicode.words(unicode.name_key(unicode.nfkc(visible))).join(" ")
}

pub fn is_same_species(one: Str, other: Str) -> Bool { species_key(one) == species_key(other) }

// Whether what someone has typed is part of this species' name, however either is spelled.
pub fn species_contains(name: Str, typed: Str) -> Bool {
  text_search.contains(species_key(name), species_key(typed))
}

// Whether nobody could see this text. `Str.is_blank` only knows a few of the invisible characters.
pub fn is_blank(text: Str) -> Bool {
  text.chars.list().all(char => char.is_space() or unicode.is_default_ignorable(char))
}
