// Finds the words that belong to an email or a web address, whatever their case.

import ./stops
import ./words { Word, between }

// The numbers of the words that are in an address. `words` is all those of `text`.
pub fn find(text: Str, words: [Word]) -> List<Size> {
  in_web_addresses(text, words) + in_email_addresses(text, words)
}

// An address begins at word number `start`. Returns the number of the first word after it.
pub fn end_of(text: Str, words: [Word], start: Size) -> Size {
  is_web = begins_web_address(text, words[start])
  for at in start + 1..words.size {
    goes_on = if is_web {
      continues_web_address(text, words, at)
    } else {
      is_joined(text, words, at)
    }

    if not goes_on { return at }
  }

  words.size
}

fn in_web_addresses(text: Str, words: [Word]) -> List<Size> {
  var found = List<Size>(), is_inside = false
  for at, word in words {
    is_inside =
      begins_web_address(text, word) or (is_inside and continues_web_address(text, words, at))
    if is_inside { found.push(at) }
  }

  found
}

fn begins_web_address(text: Str, word: Word) -> Bool {
  word.key.starts_with("www.") or text[word.end..].starts_with("://")
}

fn continues_web_address(text: Str, words: [Word], at: Size) -> Bool {
  not plain_marks_before(text, words, at).chars.any(ends_web_address)
}

fn ends_web_address(c: Char) -> Bool {
  c.is_space() or c is ',' | ';' | '|' | '"' | ')' | ']' | '>'
}

fn in_email_addresses(text: Str, words: [Word]) -> List<Size> {
  var found = List<Size>(), end = 0
  for at, word in words {
    // A run of joined words is only judged at its first "@", since the most comes after that.
    if at < end or not word.key.has('@') { continue }

    var start = at
    while is_joined(text, words, start) { start -= 1 }
    end = at + 1
    while is_joined(text, words, end) { end += 1 }

    // Any period here is inside a word, and so between two letters or digits.
    if text[word.start..words[end - 1].end].cut('@').1 is some(domain) and domain.has('.') {
      for inside in start..end { found.push(inside) }
    }
  }

  found
}

// Whether "-" or "+" directly joins word number `at` to the one before it.
fn is_joined(text: Str, words: [Word], at: Size) -> Bool {
  0 < at < words.size and plain_marks_before(text, words, at) is "-" | "+"
}

fn plain_marks_before(text: Str, words: [Word], at: Size) -> Text {
  stops.plain(between(text, words, at))
}
