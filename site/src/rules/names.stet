// What families are called.
import unicode

pub const longest_name = 24

const first_words: List<Text> = [
  "Morning", "Little", "Ticket", "Lantern", "Sunday", "Marmot", "Signal", "Velvet", "Evening",
  "Chamois", "Copper", "Whistle", "Juniper",
]

const second_words: List<Text> = [
  "Bell", "Bonnet", "Thimble", "Waltz", "Ribbon", "Echo", "Darling", "Penny", "Feather", "Locket",
  "Wish",
]

// Seedlings' names, in their usual order. The two lists' sizes have no factor in common, so every
// pair of words is used before any comes round again, and then it gets a number.
pub fn for_seedling(number: Size) -> Text {
  words = "{first_words[number % first_words.size]} {second_words[number % second_words.size]}"
  round = number / (first_words.size * second_words.size)
  if round == 0 { words } else { "{words} {round + 1}" }
}

// The first seedling's number, starting at `from`, whose name isn't among the keys that are taken.
pub fn first_free(from: Size, taken: Set<Text>) -> Size {
  claim result >= from and not taken.has(key(for_seedling(result)))
  claim every number in from..result { taken.has(key(for_seedling(number))) }

  for number in from..=from + taken.size {
    if not taken.has(key(for_seedling(number))) { return number }
  }

  none_left()
}

// No two seedlings' names are the same, so there can't be a longer run of taken ones than there are
// families. That's tested below, and not proved.
pub fn none_left() -> never { panic("a seedling's name came round twice") }

// A name as someone typed it, without the spaces round it, or none if it's blank or too long.
pub fn tidy(typed: Str) -> Text? {
  claim (result is not none)
    == (1 <= unicode.trim(typed).char_count() <= 24 and is_visible(unicode.trim(typed)))
  claim if result is some(name) { name == unicode.trim(typed) }

  name = unicode.trim(typed)
  if 1 <= name.char_count() <= longest_name and is_visible(name) { Text(name) } else { none }
}

// Two names count as the same if they have the same key, which leaves out only their capitals and
// how many spaces are between their words. unicode.name_key would merge other look-alikes too.
pub fn key(name: Str) -> Text { unicode.fold_full(unicode.words(name).join(" ")) }

fn is_visible(name: Str) -> Bool {
  name.chars.any(it => not it.is_space() and not unicode.is_default_ignorable(it))
}

expect Set.of(List.filled_by(20_000, number => key(for_seedling(number)))).size == 20_000
expect tidy("  Édith ") == "Édith" and tidy(" \t") is none
expect tidy("é".repeat(24)) is not none and tidy("e".repeat(25)) is none

test "names are the same whatever their capitals, and however many spaces part their words" {
  (one, other) = each(
    ("Ghost Velvet", "ghost   VELVET"),
    ("Ghost Velvet", "Ghost\u{a0} Velvet"),
    ("Édith", "éDITH"),
    ("Ανθός", "ΑΝΘΌΣ"),
    ("Weiße Rose", "WEISSE ROSE"),
  )

  expect key(one) == key(other)
}

test "other look-alikes are different names" {
  other = each(
    "RoséVelvet",
    "Ro sé Velvet",
    "Rose Velvet",
    "Rose\u{301} Velvet",
    "R\u{43e}sé Velvet",
    "Rosé\u{200b} Velvet",
    "Rosé-Velvet",
  )

  expect key(other) != key("Rosé Velvet")
}

// Spaces, joiners, marks of direction, a soft hyphen, a Hangul filler and a variation selector.
const unseen: List<Text> = [
  " ",
  "\u{a0}",
  "\u{3000}",
  "\u{200b}",
  "\u{200d}",
  "\u{2060}",
  "\u{200f}",
  "\u{ad}",
  "\u{3164}",
  "\u{fe0f}",
]

test "a name is taken just when some of it shows" (picks: List<u8>) {
  blank = picks[..min(picks.size, 10)].map(pick => unseen[pick % unseen.size]).join("")
  expect tidy(blank) is none
  for mark in ["a", "7", "?", "花", "👩\u{200d}🌾"] {
    expect tidy("{blank}{mark}{blank}") is not none
  }
}
