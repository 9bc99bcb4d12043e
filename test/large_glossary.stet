// Restores long texts with 200,000 entries that share their first word, with as many that differ
// only in their punctuation, and with entries of 400,000 words, one of them wrapped at each hyphen.

import unicode
import ../capitals { Restorer }

const size = 200_000

fn main() -> u8 {
  names = List.filled_by(size, n => match n % 4 {
    0 => "Acme Works{n}"
    1 => "Acme {n} Ltd."
    2 => "Acme, Sons{n}"
    else => "Acme Bank of St. Louis{n}"
  })

  var restorer = Restorer.new()
  restorer.learn("So we paid the acme bank, and we left.")

  // Half come in one glossary, and the rest one at a time.
  restorer.add_glossary(names[..size / 2].join("\n"))
  for name in names[size / 2..] { restorer.add_glossary(name) }
  if not recovers(restorer, "So {names.join(", and we paid ")}.") { return 1 }

  signed = List.filled_by(size, n => "IBM{n.to_radix(2).replace("0", "+").replace("1", "#")}")
  restorer.add_glossary(signed.join("\n"))
  if not recovers(restorer, signed[..size / 10].join(", and we paid ")) { return 1 }

  hyphenated = List.filled_by(size, n => "Post{n}'S- War").join("-")
  restorer.add_glossary(hyphenated)
  wrapped = hyphenated.replace("- ", "-").replace("-", "-\n")
  if not recovers(restorer, "So we paid {wrapped}, and we left.") { return 1 }

  long_name = List.filled_by(size, n => "Part{n} of").join(" ")
  restorer.add_glossary(long_name)
  if recovers(restorer, "So we paid {long_name}, and we left.") { 0 } else { 1 }
}

fn recovers(restorer: Restorer, wanted: Str) -> Bool {
  restored = restorer.restore(unicode.upper(wanted))
  is_right = restored.text == wanted and restored.doubts.is_empty()
  if not is_right { Log.line("the text didn't come back as it was written") }
  is_right
}
