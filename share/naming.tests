import random { Rng }

test "every way of writing a tag gives the same tree" {
  expect tree_id(each("T-42", "t42", " T 042 ", "#t.0042", "Ｔ–４２", "T-4\u{200b}2")) == "T-42"
}

test "different tags stay different" {
  expect tree_id("1-23") != tree_id("12-3")
  expect tree_id("T-420") != tree_id("T-42")
  expect tree_id("42a") != tree_id("42b")
  expect tree_id("T-000") == "T-0"
}

test "tags in other scripts are read by the same rules" {
  expect tree_id(each("T-๐๔๒", "T-๔๒", "T-٤٢")) == "T-42"
  expect tree_id("๐") == "0"
  expect tree_id("ẞ1") == tree_id("ß1")
  expect tree_id("E\u{200b}\u{301}1") == tree_id("é1")
  expect tree_id("กิ1") != tree_id("กี1")
  expect tree_id("कि 1") != tree_id("का 1")
}

test "each digit, and each letter that has case, is the same tag in either case" {
  set_time_limit(120s)
  for code in 0..0x20000 {
    char = Char.of(u32(code)) else continue
    has_case = unicode.is_letter(char) and (unicode.is_upper(char) or unicode.is_lower(char))
    if not (has_case or unicode.is_digit(char)) { continue }
    (tag, id) = ("{char}", tree_id("{char}"))
    expect not id.is_empty()
    expect tree_id(unicode.lower(tag)) == id and tree_id(unicode.upper(tag)) == id
  }
}

expect tree_id(" #- ") == ""

// Addresses hold a tree's id, and someone may type that as its tag.
test "a tree's id is one of its tags" (tag: Text) { expect tree_id(tree_id(tag)) == tree_id(tag) }

test "a species is the same whatever its case and spacing" {
  expect is_same_species("Ficus insipida", each(" ficus  INSIPIDA ", "Ficus\u{a0}insipida"))
  expect not is_same_species("Ficus insipida", each("Ficus", "Ficus maxima"))
}

// ## Generated tags

// A tag is a list of parts. Two tags are of the same tree just when they have the same parts.
pub type Word = t | tt | ta | e | e_acute | double_s | ko | ki | kii
type Part = word(Word) | number(u8)

// Each word's usual spelling comes first.
table spellings(word: Word) -> [Str; 3] {
  :t        => ["T", "t", "Ｔ"]
  :tt       => ["TT", "tT", "T\u{ad}t"]
  :ta       => ["TA", "Ta", "tａ"]
  :e        => ["E", "e", "ｅ"]
  :e_acute  => ["É", "e\u{301}", "E\u{200b}\u{301}"]
  :double_s => ["SS", "ß", "ẞ"]
  // These are three syllables in Thai, which writes some vowels as marks.
  :ko       => ["ก", "\u{200b}ก", "ก\u{200b}"]
  :ki       => ["กิ", "\u{200b}กิ", "กิ\u{200b}"]
  :kii      => ["กี", "\u{200b}กี", "กี\u{200b}"]
}

const numerals: [Str] = ["0123456789", "０１２３４５６７８９", "๐๑๒๓๔๕๖๗๘๙", "٠١٢٣٤٥٦٧٨٩"]
const gaps: [Str] = ["-", " ", ".", "/", "#", "_", " – ", "\u{a0}"]

type Choice = Int where 0 <= it < 3
data WrittenPart { part: Part, style: u8, zeros: Choice, gap: u8? }
type WrittenTag = List<WrittenPart> where it.size <= 5

fn write_part(written: WrittenPart) -> Text {
  match written.part {
    :word(word) => spellings(word)[written.style % 3]
    :number(number) => {
      digits = numerals[written.style % 4].chars.list()
      "{"0".repeat(written.zeros)}{number}".bytes.map(digit => "{digits[digit - '0']}").join("")
    }
  }
}

// Two words, or two numbers, need a gap between them. Anywhere else it's optional.
fn write_tag(tag: WrittenTag) -> Text {
  var text = ""
  for i, written in tag {
    needs_gap = i > 0 and (tag[i - 1].part is :word(_)) == (written.part is :word(_))
    if needs_gap or written.gap is not none { text.add(gaps[(written.gap else 0) % 8]) }
    text.add(write_part(written))
  }

  text
}

// Spells the tag of a word and a number, in a way that's drawn afresh for each call.
pub fn spell_tag(edit rng: Rng, word: Word, number: u8) -> Text {
  var tag = List<WrittenPart>()
  for part in [Part.word(word), :number(number)] {
    gap = if rng.chance(0.5) { some(u8(rng.below(8))) } else { none }
    tag.push(WrittenPart { part, style: u8(rng.below(12)), zeros: rng.below(3), gap })
  }

  write_tag(tag)
}

// Different parts have different usual spellings, so this also keeps different tags apart.
test "however a tag is written, its id is the usual spelling of its parts" (tag: WrittenTag) {
  usual = tag.map(written => match written.part {
    :word(word) => Text(spellings(word)[0])
    :number(number) => "{number}"
  })

  expect tree_id(write_tag(tag)) == usual.join("-")
}

test "no two short tags of letters and numbers are taken for one tree" {
  var ids = Set<Text>()
  for letters in ["", "A", "B", "AA", "AB", "BA", "A-B", "I", "O"] {
    for first in 0..25 {
      expect ids.add(tree_id("{letters}{first}")) and ids.add(tree_id("{letters}{first}a"))
      for second in 0..25 { expect ids.add(tree_id("{letters}{first}.{second}")) }
    }
  }
}

// ## Generated species

// Each name's usual spelling comes first.
pub type Name = ficus | flava | inga | inga_acute

table name_spellings(name: Name) -> [Str; 3] {
  :ficus      => ["ficus", "FICUS", "ﬁcus"]
  :flava      => ["flava", "Flava", "ｆｌａｖａ"]
  :inga       => ["inga", "INGA", "Ｉnga"]
  :inga_acute => ["ingá", "INGÁ", "inga\u{301}"]
}

const spaces: [Str] = [" ", "  ", "\t", "\u{a0}", "\u{2009}", "\u{3000}", " \u{200b} "]
const hidden: [Str] = ["", "\u{ad}", "\u{200b}", "\u{200e}", "\u{2060}", "\u{feff}", "\u{202c}"]

data WrittenName { name: Name, style: u8, space: u8, hidden: u8, hidden_at: u8 }
type WrittenSpecies = List<WrittenName> where it.size <= 3

fn write_name(written: WrittenName) -> Text {
  var text = Text(spaces[written.space % 7])
  chars = name_spellings(written.name)[written.style % 3].chars.list()
  for i, char in chars {
    if i == Int(written.hidden_at) % chars.size { text.add(hidden[written.hidden % 7]) }
    text.push_char(char)
  }

  text
}

pub fn spell_species(edit rng: Rng, names: [Name]) -> Text {
  names
    .map(name => {
      [style, space, which, hidden_at] =
        List.filled_by(4, _ => u8(rng.below(256))) else panic("four")
      write_name(WrittenName { name, style, space, hidden: which, hidden_at })
    })
    .join("")
}

// Different names have different usual spellings, so this also keeps different species apart.
test "however a species is written, its key is the usual spelling" (species: WrittenSpecies) {
  expect species_key(species.map(write_name).join(""))
    == species.map(written => Text(name_spellings(written.name)[0])).join(" ")
}

test "no character that's invisible makes another tree or another species" {
  set_time_limit(120s)
  for code in 0..0xe1000 {
    char = Char.of(u32(code)) else continue
    if not unicode.is_default_ignorable(char) { continue }
    expect tree_id("T{char}A-4{char}2") == "TA-42" and is_same_species("In{char}ga", "Inga")
  }
}

test "text is blank just when it has only what's ignored in comparing species" {
  set_time_limit(120s)
  for code in 0..0xe1000 {
    char = Char.of(u32(code)) else continue
    expect is_blank(" {char}\u{200b}") == species_key("{char}").is_empty()
  }

  expect is_blank("")
}
