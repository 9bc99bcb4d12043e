// How a word is capitalized, apart from which letters it has.
//
// A spelling is only a list of places to put capitals, so applying one can't change a word's
// letters, whichever word it was learned from.

import unicode
import ./folding

// The places of a word's capitals, in rising order: [0, 2] for "McDonald".
pub type Spelling = List<Size>

pub const lowercase: Spelling = []
pub const capitalized: Spelling = [0]

// The spellings of a word's stem and of its ending, such as 's. Only an entry of a glossary can
// give an ending a capital.
pub data FullSpelling { stem: Spelling, ending: Spelling = lowercase }

FullSpelling is Ordered

pub fn FullSpelling.with_stem(self, stem: Spelling) -> FullSpelling {
  FullSpelling { stem, ending: @ending }
}

pub fn spelling_of(word: Str) -> Spelling {
  // ß has no capital of its own, so in "GROßE" it stands for two.
  is_all_capitals = not word.chars.any(is_small) and word.char_list().count(is_capital) > 1
  var capitals = lowercase, place = 0
  for c in word.chars {
    end = place + places_of(c)
    if is_all_capitals and end > place + 1 and has_cased_letter(unicode.fold_full("{c}")) {
      for part in place..end { capitals.push(part) }
    } else if is_capital(c) {
      capitals.push(place)
    }

    place = end
  }

  capitals
}

// Words that share a key have to agree on their places. So a combining accent takes none, and ß or
// a ligature takes one for each letter that it stands for.
fn places_of(c: Char) -> Size {
  if Int(c) < 128 { return 1 }
  unicode.nfd(unicode.fold_full("{c}")).char_list().count(part => not is_accent(part))
}

// Writes a word that has been through `unicode.fold_simple` with the given capitals.
pub fn spell(word: Str, spelling: Spelling) -> Text {
  claim unicode.folded(result) == unicode.folded(word)

  var spelled = "", place = 0, next = 0, done = 0, follows_greek = false
  spec var seen: [u8] = []
  for c in word.chars {
    invariant is_utf8(seen) and seen + _rest.bytes == word.bytes
    invariant unicode.folded(spelled) == unicode.folded(seen)

    done += c.utf8_size()
    gets_capital = not is_accent(c) and spelling.get(next) == place
    letter = if gets_capital {
      capital_of(c)
    } else {
      small_of(c, is_final: follows_greek and done == word.size)
    }

    proof folding.folds_one(c)
    proof folding.folds_piecewise(spelled, "{letter}")
    spec seen = seen + "{c}".bytes
    spelled.push_char(letter)
    if not is_accent(c) { follows_greek = is_greek(c) }
    place += places_of(c)
    while spelling.get(next) is some(passed) and passed < place { next += 1 }
  }

  spelled
}

// A word that has capitals of its own, such as "iPhone", keeps them when it opens a sentence.
pub fn as_opening(spelling: Spelling) -> Spelling {
  if spelling == lowercase { capitalized } else { spelling }
}

pub fn is_capital(c: Char) -> Bool { unicode.lower_char(c) != c }

pub fn is_small(c: Char) -> Bool { unicode.title_char(c) != c and not is_capital(c) }

// Use this on a key or a folded word, since Cherokee folds to its capitals.
pub fn has_case(c: Char) -> Bool { is_small(c) or is_capital(c) }

pub fn has_cased_letter(word: Str) -> Bool { word.chars.any(has_case) }

pub fn is_greek(c: Char) -> Bool { unicode.script(c) is :greek }

pub fn is_accent(c: Char) -> Bool {
  Int(c) >= 128 and unicode.category(c) is :nonspacing_mark | :spacing_mark | :enclosing_mark
}

// The capital of Turkish ı is I, which folds to another letter, so ı stays as it is.
fn capital_of(c: Char) -> Char {
  claim unicode.fold_char(result) == unicode.fold_char(c)

  capital = unicode.title_char(c)
  if unicode.fold_char(capital) == unicode.fold_char(c) { capital } else { c }
}

// Folding loses the form that a Greek sigma has at the end of a word, and leaves Cherokee in
// capitals. The small letter of Turkish İ is i, which folds to another letter, so İ stays as it is.
fn small_of(c: Char, is_final: Bool) -> Char {
  claim unicode.fold_char(result) == unicode.fold_char(c)

  if c == 'σ' and is_final { return 'ς' }
  small = unicode.lower_char(c)
  if small == c or unicode.fold_char(small) == unicode.fold_char(c) { small } else { c }
}
