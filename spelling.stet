// How a word is capitalized, apart from which letters it has.
//
// A spelling is only a list of places to put capitals, so applying one can't change a word's
// letters, whichever word it was learned from.

import unicode
import ./folding

// The places of a word's capitals, in rising order: [0, 2] for "McDonald". Combining accents take
// no place, so "é" counts once however it's encoded.
pub type Spelling = List<Size>

pub const lowercase: Spelling = []
pub const capitalized: Spelling = [0]

pub fn spelling_of(word: Str) -> Spelling {
  var capitals = lowercase, place = 0
  for c in word.chars {
    if is_accent(c) { continue }
    if is_capital(c) { capitals.push(place) }
    place += 1
  }

  capitals
}

// Writes a word that has been through `unicode.fold_simple` with the given capitals.
pub fn spell(word: Str, spelling: Spelling) -> Text {
  claim unicode.folded(result) == unicode.folded(word)

  var spelled = "", place = 0, next = 0, done = 0
  spec var seen: [u8] = []
  for c in word.chars {
    invariant is_utf8(seen) and seen + _rest.bytes == word.bytes
    invariant unicode.folded(spelled) == unicode.folded(seen)

    done += c.utf8_size()
    gets_capital = not is_accent(c) and spelling.get(next) == place
    letter = if gets_capital {
      capital_of(c)
    } else {
      small_of(c, is_final: place > 0 and done == word.size)
    }

    proof folding.folds_one(c)
    proof folding.folds_piecewise(seen, "{c}")
    proof folding.folds_piecewise(spelled, "{letter}")
    spec seen = seen + "{c}".bytes
    spelled.push_char(letter)
    if gets_capital { next += 1 }
    if not is_accent(c) { place += 1 }
  }

  spelled
}

// A word that has capitals of its own, such as "iPhone", keeps them when it opens a sentence.
pub fn as_opening(spelling: Spelling) -> Spelling {
  if spelling == lowercase { capitalized } else { spelling }
}

pub fn is_capital(c: Char) -> Bool { unicode.lower_char(c) != c }

pub fn is_small(c: Char) -> Bool { unicode.title_char(c) != c and not is_capital(c) }

// Use this on a key or a folded word, since Cherokee folds to its capitals.
pub fn has_case(c: Char) -> Bool { is_small(c) or is_capital(c) }

pub fn has_cased_letter(word: Str) -> Bool { word.chars.any(has_case) }

pub fn is_greek(c: Char) -> Bool { unicode.script(c) is :greek }

pub fn is_accent(c: Char) -> Bool {
  Int(c) >= 128 and unicode.category(c) is :nonspacing_mark | :spacing_mark | :enclosing_mark
}

// The capital of Turkish ı is I, which folds to another letter, so ı stays as it is.
fn capital_of(c: Char) -> Char {
  claim unicode.fold_char(result) == unicode.fold_char(c)

  capital = unicode.title_char(c)
  if unicode.fold_char(capital) == unicode.fold_char(c) { capital } else { c }
}

// Folding loses the form that a Greek sigma has at the end of a word, and leaves Cherokee in
// capitals. The small letter of Turkish İ is i, which folds to another letter, so İ stays as it is.
fn small_of(c: Char, is_final: Bool) -> Char {
  claim unicode.fold_char(result) == unicode.fold_char(c)

  if c == 'σ' and is_final { return 'ς' }
  small = unicode.lower_char(c)
  if small == c or unicode.fold_char(small) == unicode.fold_char(c) { small } else { c }
}
