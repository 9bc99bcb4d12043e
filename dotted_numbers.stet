// The rule for a number such as "3.1" that opens a line. It may number a clause, as in "3.1 The
// tenant pays", or go on with a wrapped sentence, as in "3.1 million".

import ./stops
import ./words { Word, is_transparent, number_key }

// Notes on `word` what it means if `previous`, the word before it in `text`, is such a number.
pub fn follow(text: Str, previous: Word, edit word: Word) {
  if not is_dotted_number(text, previous) { return }
  if not stops.plain(text[previous.end..word.start]).chars.all(is_transparent) { return }

  // A sample's capital is discounted here, whatever the line before ends with.
  word.follows_dotted_number = true

  // But a sentence can only begin after the number if one could have begun before it.
  if word.gap is :space and previous.gap is :opening | :stop(_) { word.gap = :stop(:dotted_number) }
}

fn is_dotted_number(text: Str, word: Word) -> Bool {
  word.starts_line and word.key == number_key and text[word.start..word.end].has('.')
}
