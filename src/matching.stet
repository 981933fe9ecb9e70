// What makes a guess the same as an answer.
import codec
import sha256
import unicode

// Two texts count as the same answer exactly when they have the same fingerprint. It's a hash
// because rows are keyed by it, and any query can read a table's keys. A text that has no letter or
// digit has none.
pub fn fingerprint(text: Str) -> Text? {
  letters = essence(text)
  if letters.is_empty() { none } else { codec.hex(sha256.sha256(letters)) }
}

// Returns the letters and digits of a text, in lower case.
fn essence(text: Str) -> Text {
  // Punctuation goes first, since decomposing a "´" that was typed for an apostrophe would leave an
  // accent behind. Going through upper case makes the Turkish ı agree with its capital, I.
  decomposed = unicode.nfkd(letters_and_digits(text))
  folded = unicode.fold_full(unicode.upper(decomposed))

  // Decomposing can bring in punctuation, as ½ does. Folding İ leaves a dot that i already has.
  unicode.nfd(letters_and_digits(folded)).replace("i\u{307}", "i")
}

fn letters_and_digits(text: Str) -> Text {
  var kept = ""
  for char in text.chars {
    if counts(char) { kept.push_char(char) }
  }

  kept
}

fn counts(char: Char) -> Bool {
  // Unicode calls these letters, but they look like apostrophes and are typed as those.
  if char is '\u{2b9}'..='\u{2bf}' { return false }
  if unicode.is_default_ignorable(char) { return false }
  unicode.is_word_char(char) or unicode.category(char) is :other_number
}
