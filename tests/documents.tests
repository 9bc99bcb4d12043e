// The documents and glossaries that tests can have generated for them.

import unicode

// There are few words, so that documents share phrases and disagree about them.
pub const vocabulary: List<Text> = ["new", "york", "of", "dr", "u.s", "é's", "ⱥσ", "7"]

pub type Casing = lower | title | upper
pub type Title = mr | mrs | ms | dr | prof

pub table Separator | text: Str {
  space             | " "
  space_too         | " "
  hyphen            | "-"
  comma             | ", "
  period            | ". "
  colon             | ": "
  quote             | ", \""
  line              | "\n"
  paragraph         | "\n\n"
  heading           | "\n# "
  bracket           | ") "
  item              | "\n(1) "
  time              | "\n0:15 "
}

pub type WordNumber = Int where 0 <= it < 8
pub data Piece { word: WordNumber, casing: Casing, separator: Separator }
pub type Document = List<Piece> where it.size <= 40

pub fn cased(word: Str, casing: Casing) -> Text {
  var text = ""
  for at, c in word.char_list() {
    is_capital = casing is :upper or (casing is :title and at == 0)
    text.push_char(if is_capital { unicode.upper_char(c) } else { c })
  }

  text
}

pub fn written(document: Document) -> Text {
  document.map(piece => cased(vocabulary[piece.word], piece.casing) + piece.separator.text).join("")
}

// Each entry is a piece or a few, and so may have punctuation at its end.
pub type Entries = List<Entry> where it.size <= 12
pub type Entry = List<Piece> where 1 <= it.size <= 3

pub fn lines_of(entries: Entries) -> List<Text> {
  entries.flat_map(entry => written(entry).lines().map(line => copy line))
}
