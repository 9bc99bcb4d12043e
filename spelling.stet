// How a word is capitalized, apart from which letters it has.
//
// A spelling is only a list of places to put capitals, so applying one can't change a word's
// letters, whichever word it was learned from.

import unicode

// The places of a word's capitals, in rising order: [0, 2] for "McDonald". Combining accents take
// no place, so "é" counts once however it's encoded.
pub type Spelling = List<Size>

pub const lowercase: Spelling = []
pub const capitalized: Spelling = [0]

pub fn spelling_of(word: Str) -> Spelling {
  var capitals = lowercase, place = 0
  for c in word.chars {
    if is_accent(c) { continue }
    if is_capital(c) { capitals.push(place) }
    place += 1
  }

  capitals
}

// Writes a word that has been through `unicode.fold_simple` with the given capitals.
pub fn spell(word: Str, spelling: Spelling) -> Text {
  var spelled = "", place = 0, next = 0
  for (at, c) in unicode.char_indices(word) {
    if is_accent(c) {
      spelled.push_char(c)
      continue
    }

    if spelling.get(next) == place {
      spelled.push_char(capital_of(c))
      next += 1
    } else {
      spelled.push_char(small_of(c, is_final: at > 0 and at + c.utf8_size() == word.size))
    }

    place += 1
  }

  spelled
}

// A word that has capitals of its own, such as "iPhone", keeps them when it opens a sentence.
pub fn as_opening(spelling: Spelling) -> Spelling {
  if spelling == lowercase { capitalized } else { spelling }
}

pub fn is_capital(c: Char) -> Bool { unicode.lower_char(c) != c }

pub fn is_small(c: Char) -> Bool { unicode.title_char(c) != c and not is_capital(c) }

pub fn is_accent(c: Char) -> Bool {
  Int(c) >= 128 and unicode.category(c) is :nonspacing_mark | :spacing_mark | :enclosing_mark
}

// The capital of Turkish ı is I, which folds to another letter, so ı stays as it is.
fn capital_of(c: Char) -> Char {
  capital = unicode.title_char(c)
  if unicode.fold_char(capital) == unicode.fold_char(c) { capital } else { c }
}

// Folding loses the form that a Greek sigma has at the end of a word.
fn small_of(c: Char, is_final: Bool) -> Char {
  if c == 'σ' and is_final { 'ς' } else { c }
}
