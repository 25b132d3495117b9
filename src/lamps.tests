import unicode

fn key_for(word: Str) -> Text { Offer { name: "{word}燈", price: 600, places: 1 }.key() }

fn expect_case_overlooked(word: Str) {
  // The capitals of ᾳ are two letters, so a mark after it has to be put on the first beforehand.
  capitals = unicode.upper(if word.contains("ᾳ") { unicode.nfd(word) } else { word })
  key = key_for(word)
  expect key_for(capitals) == key and key_for(unicode.lower(word)) == key

  // It's the same lamp as it's typed, as it's saved, and as earlier builds saved it.
  expect key_for(fold(word)) == key and key_for(key.trim_suffix("燈")) == key
  expect key_for(unicode.nfkc(word).lower_ascii()) == key
}

fn cased_letters() -> List<Char> {
  List
    .filled_by(0x20000, code => code)
    .filter_map(code => Char.of(u32(code)))
    .filter(c => (unicode.is_upper(c) or unicode.is_lower(c)) and is_one_word("{c}"))
}

test "every letter of every alphabet makes the same lamp in either case" {
  for letter in cased_letters() { expect_case_overlooked("{letter}") }
}

// Some of these change their length with their case, or have a form for the end of a word.
const pieces: List<Str> = [
  "T",
  "á",
  "Ū",
  "ⁿ",
  "Ｌ",
  "ß",
  "ẞ",
  "Σ",
  "ς",
  "ᾳ",
  "ΐ",
  "ǰ",
  "ǅ",
  "ı",
  "İ",
  "Ж",
  "\u{301}",
  "\u{30d}",
  "\u{323}",
  "\u{358}",
]

type Picks = List<u8> where it.size <= 8

test "so does a word of awkward letters and marks" (picks: Picks) {
  expect_case_overlooked(picks.map(pick => pieces[pick % pieces.size]).join(""))
}

expect Set.of(["Táu", "Tau", "Tàu", "Táu\u{30d}"].map(word => key_for(word))).size == 4
