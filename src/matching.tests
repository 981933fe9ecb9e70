fn are_same(guess: Str, answer: Str) -> Bool {
  fingerprint(guess) is not none and fingerprint(guess) == fingerprint(answer)
}

test "capitals, spaces and punctuation make no difference" {
  expect are_same(
    each("stpauls", " ST. PAUL'S! ", "St\u{a0}Paul’s…", "st-paul´s", "St Paulʼs"),
    "St Paul's",
  )
  expect are_same("STRASSE", "Straße") and are_same("ΟΔΟΣ", "οδος")
  expect are_same("IŞIK", "ışık") and are_same("İSTANBUL", "istanbul")
  expect are_same("東京。", "「東　京」") and are_same("¿QUÉ?", "qué")
}

test "nor does the way that a keyboard encodes a letter" {
  expect are_same("cafe\u{301}", "café") and are_same("ＭＡＰ", "map")
  expect are_same("light\u{200b}house\u{fe0f}", "lighthouse")
}

test "Armenian's և is the same as եւ and եվ, in any capitals" {
  expect are_same(each("ԵՐԵՎԱՆ", "ԵՐԵՒԱՆ", "Երեվան", "Երեւան"), "Երևան")
  expect not are_same("Երեան", "Երևան") and not are_same("հավ", "հաւ")
}

test "letters, digits, accents and their order all do" {
  expect not are_same(each("maps", "amp", "a map", "map1", "máp"), "map")
  expect not are_same("1066", "1067") and not are_same("東京", "京都")
}

test "a text with no letter or digit can't be an answer" {
  expect fingerprint(each("", "  ", "?!", "—", "+", "❤️")) is none
}

test "every character matches its own capital and small forms" {
  set_time_limit(2m)
  for code in 0..0x20000 {
    char = Char.of(code) else continue
    text = "a{char}z"
    expect essence(unicode.upper(text)) == essence(text)
    expect essence(unicode.lower(text)) == essence(text)
  }
}

// This goes by Unicode's own categories, and not by `counts`.
fn is_noise(char: Char) -> Bool {
  label = unicode.category(char).label
  label[0] is 'P' | 'S' | 'Z' or label == "Cc" or label == "Cf"
}

test "every space, punctuation mark and symbol is ignored, wherever it goes" {
  set_time_limit(2m)
  var tried = 0
  for code in 0..=0x10ffff {
    mark = Char.of(code) else continue
    if not is_noise(mark) { continue }
    expect letters_and_digits("{mark}").is_empty() and fingerprint("{mark}") is none

    // Between a letter and its accent too, and after a Σ, whose small form depends on what follows.
    expect essence("{mark}E{mark}\u{301}Σ{mark}{mark}1{mark}") == "e\u{301}σ1"
    tried += 1
  }

  expect tried > 9_000
}

test "every letter and digit counts, apart from a few that look like apostrophes or spaces" {
  set_time_limit(2m)
  var ignored = ""
  for code in 0..=0x10ffff {
    char = Char.of(code) else continue
    if unicode.category(char).label[0] is 'L' | 'N' and essence("{char}").is_empty() {
      ignored.push_char(char)
    }
  }

  apostrophes = "\u{2b9}\u{2ba}\u{2bb}\u{2bc}\u{2bd}\u{2be}\u{2bf}\u{374}"
  hangul_fillers = "\u{115f}\u{1160}\u{3164}\u{ffa0}"
  expect ignored == "{apostrophes}{hangul_fillers}"
}

const noise = [" ", "\t", "\n", ".", ",", "'", "\"", "-", "_", "!", "?", "&", "(", "’", "—", "、"]

test "punctuation can go anywhere" (start: Text, end: Text) {
  for mark in noise {
    expect fingerprint("{start}{mark}{end}") == fingerprint("{start}{end}")
  }
}

test "any text can be shouted" (text: Text) {
  expect fingerprint(unicode.upper(text)) == fingerprint(text)
}

// Each row has the ways to write one thing. They're spelled out, since Unicode's default capitals
// don't suit every language.
const spellings: List<List<Text>> = [
  ["և", "եւ", "եվ", "Եւ", "Եվ", "ԵՒ", "ԵՎ", "եՎ"],  // Armenian
  ["եա", "ԵԱ"],
  ["ւ", "Ւ"],
  ["վ", "Վ"],
  ["i", "İ", "ı", "I"],    // Turkish
  ["ß", "ss", "SS", "ẞ"],  // German
  ["σ", "ς", "Σ"],         // Greek
]

// Gives every word of three spellings, after the rows that they came from.
pub fn spelled_words() -> List<(List<Int>, Text)> {
  var words: List<(List<Int>, Text)> = [([], "")]
  for _ in 0..3 {
    for (rows, start) in replace(edit words, []) {
      for row, ways in spellings {
        for way in ways { words.push((rows + [row], start + way)) }
      }
    }
  }

  words
}

test "two texts match exactly when they spell the same word, in any language's capitals" {
  var first_spelling = Map<List<Int>, Text>()
  for (rows, word) in spelled_words() {
    first = copy first_spelling.get_or_insert(rows, word)
    expect are_same(word, first) and are_same(unicode.graphemes(word).list().join("՛ "), first)
  }

  expect Set.of(first_spelling.values().map(word => essence(word))).size == first_spelling.size
}
