// Punctuation that may or may not begin a sentence. Each kind has a usual meaning, which the
// samples can overrule.

import unicode

// A line's prefix is a label (labels.stet) or a dotted number (dotted_numbers.stet).
pub table Stop  | usually_opens: Bool | follows_prefix: Bool {
  period        | true                | false
  abbreviation  | false               | false  // The last period of "e.g." or "U.S."
  quoted_outcry | false               | false  // "Why?" she asked.
  ellipsis      | false               | false
  colon         | false               | false
  quotation     | true                | false  // She said, "Why?"
  dotted_number | false               | true   // "3.1" begins a line.
  list_label    | false               | true   // "1)", "(a)" or "[iv]" begins a line.
  time          | false               | true   // "00:15" begins a line.
}

// Writes each mark in the form that the rules look for.
pub fn plain(marks: Str) -> Text {
  var text = ""
  for c in marks.chars {
    match c {
      '\u{589}' => text.push('.')  // Armenian's full stop
      '\u{37E}' => text.push(';')  // Greek's question mark
      '\u{2010}' | '\u{2011}' => text.push('-')
      '\u{2BC}' => text.push('\'')
      '\u{FEFF}' => {}  // A byte order mark
      else => text.push_char(if c.is_space() and c != '\n' { ' ' } else { c })
    }
  }

  text
}

// Returns the stop in `between`, which is the text that follows the word whose key is `previous`.
pub fn find(previous: Str, between: Str) -> Stop? {
  (marks, quotes) = split_at_last_space(between)
  if marks.contains("..") or marks.contains(". .") or marks.contains("…") { return :ellipsis }
  if opens_speech(marks, quotes) { return :quotation }
  if marks.has(',') or marks.has(';') { return none }
  if marks.has(':') { return :colon }
  if after_outcry(marks) is some(rest) {
    return if rest.chars.any(is_closer) { :quoted_outcry } else { none }
  }

  if not marks.has('.') { return none }
  if is_abbreviation(previous) { :abbreviation } else { :period }
}

pub fn ends_in_outcry(between: Str) -> Bool {
  after_outcry(split_at_last_space(between).0) is not none
}

// A mark needs a space after it, or ".NET" and "!important" would begin a sentence.
fn split_at_last_space(between: Str) -> (Str, Str) {
  unicode.split_suffix_where(between, c => not c.is_space())
}

// What follows the last ? or !, unless a later mark takes over from it, as in `"Why?", she` or
// "!=".
fn after_outcry(marks: Str) -> Str? {
  (outcry, rest) = unicode.split_suffix_where(marks, c => c is not '?' | '!')
  if outcry.is_empty() or rest.chars.any(c => c is ',' | ';' | '.' | '=') { none } else { rest }
}

fn is_quote(c: Char) -> Bool {
  c is '"' | '\'' | '„' or unicode.category(c) is :initial_punctuation | :final_punctuation
}

fn is_closer(c: Char) -> Bool {
  is_quote(c) or c == '`' or unicode.category(c) is :close_punctuation
}

// A quote on both sides of a comma only separates the items of a list.
fn opens_speech(marks: Str, quotes: Str) -> Bool {
  (marks.has(',') or marks.has(':'))
    and quotes.chars.any(is_quote)
    and not marks.chars.any(is_quote)
}

// This accepts "u.s" and "ph.d", but not "example.com".
pub fn is_abbreviation(key: Str) -> Bool {
  key.has('.') and key.split('.').all(part => part.char_count() <= 2)
}
