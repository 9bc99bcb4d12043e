// Recognizes a label at the start of a line, such as "1)", "(a)", "[iv]" or "00:15", whatever its
// case.

import unicode
import ./spelling { is_accent }
import ./stops { Stop }

// `stop` is what follows the label, and `end` is the byte offset at which its last word ends.
pub data Label { stop: Stop, end: Size }

const roman_units: List<Text> = ["", "i", "ii", "iii", "iv", "v", "vi", "vii", "viii", "ix"]

// A line's first word begins at `start` in `text`, and `before` is all that's before it on the
// line.
pub fn find(before: Str, text: Str, start: Size) -> Label? {
  (token, rest) = unicode.split_prefix_where(text[start..], c => not c.is_space())
  if rest.is_empty() or rest.starts_with("\n") or rest.starts_with("\r\n") { return none }

  opener = stops.plain(before)
  (time_closer, item_closer) = match opener.trim_start() {
    "" => ("", ")")
    "(" => (")", ")")
    "[" => ("]", "]")
    else => return none
  }

  if token.strip_suffix(time_closer) is some(time) and is_time(time) {
    return Label { stop: :time, end: start + time.size }
  }

  item = try token.strip_suffix(item_closer)
  if is_item(item) { Label { stop: :list_label, end: start + item.size } } else { none }
}

// Whether the word with this key makes the time before it a time of day, which is no label.
pub fn is_am_or_pm(key: Str) -> Bool { key is "am" | "pm" | "a.m" | "p.m" }

fn is_time(text: Str) -> Bool {
  parts = text.split(':').list()
  2 <= parts.size <= 3 and parts.all(is_number) and parts[1..].all(part => part.char_count() == 2)
}

fn is_item(text: Str) -> Bool { is_number(text) or is_one_letter(text) or is_roman(text) }

fn is_number(text: Str) -> Bool {
  not text.is_empty() and text.chars.all(c => unicode.category(c) is :decimal_number)
}

// `text` begins as a word does. Greek's subscript iota counts as the letter that it folds to.
fn is_one_letter(text: Str) -> Bool {
  text.char_list().count(c => not is_accent(unicode.fold_char(c))) == 1
}

fn is_roman(text: Str) -> Bool {
  numeral = text.lower_ascii()
  units = unicode.split_prefix_where(numeral, c => c == 'x').1
  roman_units.any(known => known == units)
}
