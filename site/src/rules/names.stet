// What families are called.
import unicode

pub const longest_name = 24

const first_words: List<Text> = [
  "Morning", "Little", "Ticket", "Lantern", "Sunday", "Marmot", "Signal", "Velvet", "Evening",
  "Chamois", "Copper", "Whistle", "Juniper",
]

const second_words: List<Text> = [
  "Bell", "Bonnet", "Thimble", "Waltz", "Ribbon", "Echo", "Darling", "Penny", "Feather", "Locket",
  "Wish",
]

const names_to_a_round = first_words.size * second_words.size

// Seedlings' names, in their usual order. The two lists' sizes have no factor in common, so every
// pair of words is used before any comes round again, and then it gets a number.
pub fn for_seedling(number: Size) -> Text {
  claim result.bytes.is_ascii() and round_of(result) == number / names_to_a_round

  words = "{first_words[number % first_words.size]} {second_words[number % second_words.size]}"
  round = number / names_to_a_round
  prove digits(words) == []
  prove digits("{words} {round + 1}") == digits("{round + 1}")
  prove digits("{round + 1}") == signed_decimal(round + 1)
  if round == 0 { words } else { "{words} {round + 1}" }
}

spec fn digits(text: [u8]) -> [u8] { text.filter(it => '0' <= it <= '9') }

// The round that a seedling's name is from, going by its number.
spec fn round_of(name: [u8]) -> Int { max(0, value_of_digits(digits(name), 10) - 1) }

// The first seedling's number, starting at `from`, whose name isn't among the keys that are taken.
pub fn first_free(from: Size, taken: Set<Text>) -> Size {
  require from <= 1 << 48
  claim result >= from and not taken.has(key(for_seedling(result)))
  claim every number in from..result { taken.has(key(for_seedling(number))) }
  claim never panics

  // The search can't pass more rounds than there are keys, so it stops before the numbers run out.
  spec rounds = taken.keys().map(it => round_of(it))
  spec first = from / names_to_a_round
  var number = from
  while taken.has(key(for_seedling(number))) {
    // Every round that's been passed is the round of some key that's taken.
    invariant every round in first..number / names_to_a_round { rounds.has(round) }

    proof pigeonhole(range_list(first, number / names_to_a_round), round => round, rounds)
    number += 1
  }

  number
}

// A name as someone typed it, without the spaces round it, or none if it's blank or too long.
pub fn tidy(typed: Str) -> Text? {
  claim (result is not none)
    == (1 <= unicode.trim(typed).char_count() <= 24 and is_visible(unicode.trim(typed)))
  claim if result is some(name) { name == unicode.trim(typed) }

  name = unicode.trim(typed)
  if 1 <= name.char_count() <= longest_name and is_visible(name) { Text(name) } else { none }
}

// Two names count as the same if they have the same key, which leaves out only their capitals and
// how many spaces are between their words. unicode.name_key would merge other look-alikes too.
pub fn key(name: Str) -> Text {
  claim if name.bytes.is_ascii() { digits(result) == digits(name) }

  spaced = single_spaced(name)
  folded = unicode.fold_full(spaced)
  prove if name.bytes.is_ascii() { folded == spaced.lower_ascii() }
  proof capitals_are_not_digits(spaced, folded)
  folded
}

proof fn capitals_are_not_digits(text: [u8], folded: [u8]) {
  claim if folded == text.lower_ascii() { digits(folded) == digits(text) }

  if text.size > 0 and folded.size > 0 { capitals_are_not_digits(text[1..], folded[1..]) }
}

// This joins the same words as unicode.words finds, but in a way that a proof can follow.
fn single_spaced(name: Str) -> Text {
  claim if name.bytes.is_ascii() { result.bytes.is_ascii() and digits(result) == digits(name) }

  var spaced = "", is_after_a_word = false
  for it in name.chars {
    invariant if name.bytes.is_ascii() {
      spaced.bytes.is_ascii()
        and _rest.bytes.is_ascii()
        and digits(spaced) + digits(_rest) == digits(name)
    }

    if it.is_space() or it == '\u{feff}' {
      is_after_a_word = not spaced.is_empty()
    } else {
      if is_after_a_word { spaced.push(' ') }
      spaced.push_char(it)
      is_after_a_word = false
    }
  }

  spaced
}

fn is_visible(name: Str) -> Bool {
  name.chars.any(it => not it.is_space() and not unicode.is_default_ignorable(it))
}

expect Set.of(List.filled_by(20_000, number => key(for_seedling(number)))).size == 20_000
expect tidy("  Édith ") == "Édith" and tidy(" \t") is none
expect tidy("é".repeat(24)) is not none and tidy("e".repeat(25)) is none

test "names are the same whatever their capitals, and however many spaces part their words" {
  (one, other) = each(
    ("Ghost Velvet", "ghost   VELVET"),
    ("Ghost Velvet", "Ghost\u{a0} Velvet"),
    ("Édith", "éDITH"),
    ("Ανθός", "ΑΝΘΌΣ"),
    ("Weiße Rose", "WEISSE ROSE"),
  )

  expect key(one) == key(other)
}

test "words are parted by just the characters that part them for unicode.words" {
  for code in 0..0x1_0000 {
    it = Char.of(code) else continue
    name = "{it}a{it}{it}b {it}c{it}"
    expect single_spaced(name) == unicode.words(name).join(" ")
  }
}

test "other look-alikes are different names" {
  other = each(
    "RoséVelvet",
    "Ro sé Velvet",
    "Rose Velvet",
    "Rose\u{301} Velvet",
    "R\u{43e}sé Velvet",
    "Rosé\u{200b} Velvet",
    "Rosé-Velvet",
  )

  expect key(other) != key("Rosé Velvet")
}

// Spaces, joiners, marks of direction, a soft hyphen, a Hangul filler and a variation selector.
const unseen: List<Text> = [
  " ",
  "\u{a0}",
  "\u{3000}",
  "\u{200b}",
  "\u{200d}",
  "\u{2060}",
  "\u{200f}",
  "\u{ad}",
  "\u{3164}",
  "\u{fe0f}",
]

test "a name is taken just when some of it shows" (picks: List<u8>) {
  blank = picks[..min(picks.size, 10)].map(pick => unseen[pick % unseen.size]).join("")
  expect tidy(blank) is none
  for mark in ["a", "7", "?", "花", "👩\u{200d}🌾"] {
    expect tidy("{blank}{mark}{blank}") is not none
  }
}
