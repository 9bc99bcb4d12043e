// Punctuation that may or may not begin a sentence. Each kind has a usual meaning, which the
// samples can overrule.

import unicode

pub table Stop  | usually_opens: Bool {
  period        | true
  abbreviation  | false  // The last period of "e.g." or "U.S."
  quoted_outcry | false  // "Why?" she asked.
  ellipsis      | false
  colon         | false
  quotation     | true  // She said, "Why?"
}

// Returns the stop in `between`, which is the text that follows the word whose key is `previous`.
pub fn find(previous: Str, between: Str) -> Stop? {
  // A mark needs a space after it, or ".NET" would begin a sentence.
  (marks, quotes) = unicode.split_suffix_where(between, c => not c.is_space())
  if marks.contains("..") or marks.contains(". .") or marks.contains("…") { return :ellipsis }
  if opens_speech(marks, quotes) { return :quotation }
  if marks.has(',') or marks.has(';') { return none }
  if marks.has(':') { return :colon }
  if has_outcry(marks) {
    return if is_closed(marks) { :quoted_outcry } else { none }
  }

  if not marks.has('.') { return none }
  if is_dotted(previous) { :abbreviation } else { :period }
}

pub fn has_outcry(marks: Str) -> Bool { marks.has('?') or marks.has('!') }

fn is_quote(c: Char) -> Bool { c is '"' | '\'' | '“' | '”' | '‘' | '’' | '„' | '«' | '»' }

// A quote on both sides of a comma only separates the items of a list.
fn opens_speech(marks: Str, quotes: Str) -> Bool {
  (marks.has(',') or marks.has(':'))
    and quotes.chars.any(is_quote)
    and not marks.chars.any(is_quote)
}

fn is_closed(marks: Str) -> Bool {
  unicode
    .split_suffix_where(marks, c => c is not '?' | '!').1.chars
    .any(c => is_quote(c) or c == ')')
}

// This accepts "u.s" and "ph.d", but not "example.com".
fn is_dotted(key: Str) -> Bool {
  key.has('.') and key.split('.').all(part => part.char_count() <= 2)
}
