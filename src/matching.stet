// What makes a guess the same as an answer.
import codec
import sha256
import unicode

// Two texts count as the same answer exactly when they have the same fingerprint. It's a hash
// because rows are keyed by it, and any query can read a table's keys. A text that has no letter or
// digit has none.
pub fn fingerprint(text: Str) -> Text? {
  letters = essence(text)
  if letters.is_empty() { none } else { codec.hex(sha256.sha256(letters)) }
}

// A later Unicode may make an unassigned character a letter, and so change a text's fingerprint.
pub fn is_all_assigned(text: Str) -> Bool {
  for char in text.chars {
    if unicode.category(char) is :unassigned { return false }
  }

  true
}

// A mark that's stripped by itself makes no difference anywhere in any text. So a test only has to
// try each one once.
pub proof fn ignores_it_anywhere(start: Str, mark: Str, end: Str, marked: Str, plain: Str) {
  require letters_and_digits(mark).is_empty()
  require marked.bytes == start.bytes + mark.bytes + end.bytes
  require plain.bytes == start.bytes + end.bytes
  claim fingerprint(marked) == fingerprint(plain)

  utf8_join(start, mark)
  utf8_chars_join(start.bytes + mark.bytes, end)
  utf8_chars_join(start, mark)
  utf8_chars_join(start, end)
  prove utf8_chars(mark).filter(code_counts).is_empty()
  prove utf8_chars(marked).filter(code_counts) == utf8_chars(plain).filter(code_counts)
  utf8_back(letters_and_digits(marked), letters_and_digits(plain))
  prove letters_and_digits(marked) == letters_and_digits(plain)
}

// Returns the letters and digits of a text, in lower case.
fn essence(text: Str) -> Text {
  // Punctuation goes first, since decomposing a "´" that was typed for an apostrophe would leave an
  // accent behind. It goes again since decomposing can bring some in, as ½ does.
  without_capitals(letters_and_digits(unicode.nfkd(letters_and_digits(text))))
}

// Takes a text whose accents are apart from their letters. Team names go through this too.
pub fn without_capitals(decomposed: Str) -> Text {
  // Going through upper case makes the Turkish ı agree with its capital, I.
  folded = unicode.nfd(unicode.fold_full(unicode.upper(decomposed)))

  // Folding İ leaves a dot that i already has. The Armenian և has become եւ, but in capitals it's
  // written ԵՎ.
  folded.replace("i\u{307}", "i").replace("եվ", "եւ")
}

fn letters_and_digits(text: Str) -> Text {
  claim utf8_chars(result) == utf8_chars(text).filter(code_counts)

  var kept = ""
  for char in text.chars {
    if counts(char) { kept.push_char(char) }
  }

  kept
}

spec fn code_counts(code: Int) -> Bool {
  0 <= code <= 0x10ffff and Char.of(code) is some(char) and counts(char)
}

fn counts(char: Char) -> Bool {
  // Unicode calls these letters, but they look like apostrophes and are typed as those.
  if char is '\u{2b9}'..='\u{2bf}' { return false }
  if unicode.is_default_ignorable(char) { return false }
  unicode.is_word_char(char) or unicode.category(char) is :other_number
}
