// How phrases are learned, matched and ranked.

import ./documents { Document, Entries, lines_of, written }
import ./helpers { recovers, taught }

test "a known phrase outranks the habits of its words" {
  restorer = taught([
    "It was a new day. ".repeat(50),
    "We sat on the bank of a river, a bank of mud. ".repeat(50),
    "She left New York for a job at Bank of America.",
  ])

  expect recovers(restorer, "A new flat near New York, by a bank of sand and Bank of America.")
}

test "a lowercase phrase outranks a habit of capitals" {
  restorer = taught(["We saw Turkey. ".repeat(50), "They ate roast turkey."])
  expect recovers(restorer, "Cold roast turkey, from Turkey")
}

test "a name beats a commoner phrase that overlaps it" {
  restorer = taught(["We sat in the new car. ".repeat(50), "She left New York."])
  expect recovers(restorer, "It's in the New York office, not in the new one.")
}

test "a longer phrase beats a name inside it" {
  restorer = taught(["We saw a White House aide. ".repeat(50), "Buy white house paint."])
  expect recovers(restorer, "Some white house paint for one White House room")
}

test "a name lends its capitals neither to its words nor to their other neighbors" {
  restorer = taught(["We like the New York office. ".repeat(50), "It is new."])
  expect recovers(restorer, "Take the new road to York.")
}

test "a name that begins after a quote or a wrapped line lends no capital to its words" {
  sample = each("We read “Red Giants of the sky”.", "We read\nRed Giants of the sky.")
  expect recovers(taught([sample, "They are giants."]), "Two giants of the sea")
}

test "a name of any length is restored" {
  restorer = taught([
    "A royal guest of the society pays for the protection of all birds. ".repeat(9),
    "She joined a Royal Society for the Protection of Birds walk.",
  ])

  expect recovers(restorer, "One Royal Society for the Protection of Birds badge")
}

test "a phrase spans a hyphen or a wrapped line, but not punctuation" {
  restorer = taught(["It is new. She left New York on May 5, as you may know."])
  expect recovers(restorer, "A New-York cab, in New\nYork by May 12")
  expect recovers(restorer, "It is new, York is not. All new. York is old.")
}

test "a phrase spans a line that wraps at its hyphen" {
  sample = "So we drank coca tea, a cola and a Coca-Cola."
  expect taught([sample, sample]).restore("WE DRANK A COCA-\n  COLA.").marked()
    == "We drank a Coca-\n  Cola."
}

test "a sample teaches a phrase that wraps at its hyphen" {
  restorer = taught(["So, Cola, so, Cola, so coca-\ncola. ".repeat(2)])
  expect recovers(restorer, "So, coca-cola, Cola")
}

test "a sample's capital after a wrapped hyphen is discounted" {
  sample = "So, coca, cola, Coca-\nCola."
  expect taught([sample, sample]).restore("SO, COCA-COLA.").marked() == "So, coca-cola."
}

test "wrapping the input at its hyphens changes nothing else" (
  sample: Document,
  entries: Entries,
  input: Document,
) {
  var restorer = taught([written(sample)])
  restorer.add_glossary(lines_of(entries).join("\n"))

  // A heading ends with its line, and "7) " would be a label at the start of one.
  plain = written(input) + written(sample) + entries.map(entry => written(entry)).join("")
  text = "{plain.replace("# ", "").replace(") ", "] ")}of"
  wrap = each("-\n", "- \r\n\t", "\u{2010}\n\u{A0}")
  expect restorer.restore(text.replace("-", wrap)).marked().replace(wrap, "-")
    == restorer.restore(text).marked()
}
