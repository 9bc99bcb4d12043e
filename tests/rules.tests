// The rules in NOTES.md that must always hold, tried on generated documents. Rules 8 to 10 are
// tried in model.tests and addresses.tests.

import random
import unicode
import ../capitals { Lines, Restorer }
import ./documents { Casing, Document, Entries, Piece, Title, cased, lines_of, written }
import ./helpers { taught }

// Rules 1 and 2: only case changes, and the input's case has no effect.

test "only case changes, and the input's case has no effect" (
  sample: Document,
  input: Document,
  lines: Lines,
) {
  restorer = taught([written(sample)])
  text = written(input)
  restored = restorer.restore(text, lines)
  expect unicode.equals_no_case(restored.text, text)
  expect restorer.restore(unicode.lower(text), lines) == restored
  expect restorer.restore(unicode.upper(text), lines) == restored
  expect restorer.restore(restored.text, lines) == restored
}

test "with a glossary, only case changes, and the input's case has no effect" (
  sample: Document,
  entries: Entries,
  input: Document,
  lines: Lines,
) {
  var restorer = taught([written(sample)])
  restorer.add_glossary(lines_of(entries).join("\n"))
  text = written(input) + entries.map(entry => written(entry)).join("")
  restored = restorer.restore(text, lines)
  expect unicode.equals_no_case(restored.text, text)
  expect restorer.restore(unicode.lower(text), lines) == restored
  expect restorer.restore(unicode.upper(text), lines) == restored
}

test "any text can be learned from and restored" (sample: Text, text: Text) {
  restored = taught([sample, text]).restore(text + sample)
  expect unicode.equals_no_case(restored.text, text + sample)
  expect restored.marked("", "") == restored.text
}

test "any text can be a glossary" (entries: Text, text: Text, lines: Lines) {
  var restorer = Restorer.new()
  restorer.add_glossary(entries)
  expect unicode.equals_no_case(restorer.restore(text + entries, lines).text, text + entries)
}

// Rule 3: a known phrase is spelled the samples' way.

test "a phrase outranks whatever its words do apart" (
  habits: Document,
  first: Casing,
  second: Casing,
) {
  phrase = written([
    Piece { word: 0, casing: first, separator: :space },
    Piece { word: 1, casing: second, separator: :comma },
  ])
  apart = written(habits.map(piece => Piece { ..piece, separator: :comma }))
  restorer = taught(["so, {apart}so. ".repeat(9), "so, {phrase}so."])
  expect restorer.restore("so, new york, so.").text == "So, {phrase}so."
}

test "a phrase with a title is spelled the samples' way" (
  habits: Document,
  title: Title,
  casings: [Casing; 4],
) {
  phrase = "{cased("of", casings[0])} {cased(title.name, casings[1])}. "
    + "{cased("new", casings[2])} {cased("york", casings[3])}"
  apart = written(habits.map(piece => Piece { ..piece, separator: :comma }))
  restorer = taught(["so, {apart}so. ".repeat(9), "so, {phrase}, so."])
  expect restorer.restore("so, of {title.name}. new york, so.").text == "So, {phrase}, so."
}

// Rule 4: order makes no difference.

test "the order of the samples has no effect" (
  documents: [Document; 4],
  input: Document,
  seed: u64,
) {
  samples = documents.map(written)
  var shuffled = copy samples, rng = random.new(seed)
  rng.shuffle(edit shuffled)
  text = written(input) + samples.join(" ")
  expect taught(shuffled).restore(text) == taught(samples).restore(text)
}

test "the order of glossaries and entries has no effect, and nor has repeating them" (
  sample: Document,
  entries: Entries,
  input: Document,
  seed: u64,
) {
  listed = lines_of(entries)
  var in_order = taught([written(sample)])
  in_order.add_glossary(listed.join("\n"))

  var rng = random.new(seed), shuffled = listed + listed.filter(_ => rng.below(2) == 0)
  rng.shuffle(edit shuffled)
  early = rng.below(shuffled.size + 1)
  var mixed = Restorer.new()
  mixed.add_glossary(shuffled[..early].join("\r\n"))
  mixed.learn(written(sample))
  for entry in shuffled[early..] { mixed.add_glossary(entry) }

  text = written(input) + listed.join(" ")
  expect mixed.restore(text) == in_order.restore(text)
}

// Rule 5: running text comes first.

test "openings and headings never outvote running text" (noise: Document, casing: Casing) {
  word = written([Piece { word: 0, casing, separator: :comma }])
  openings = written(noise.map(piece => Piece { ..piece, casing: :title, separator: :paragraph }))
  headings = "# " + written(noise.map(piece => Piece { ..piece, separator: :space }))
  restorer = taught([openings.replace("\n\n", " ran. "), headings, "so, {word}so."])
  expect restorer.restore("so, new, so.").text == "So, {word}so."
}

// Rule 6: a guess is marked.

test "a word that the samples don't have is marked" (
  sample: Document,
  before: Document,
  after: Document,
) {
  marked = taught([written(sample)]).restore("{written(before)}zed {written(after)}").marked()
  expect marked.lower_ascii().contains("[zed?]")
}

// Rule 7: an entry is never overruled silently.

test "whatever else is listed or learned, a name comes back as listed or is offered" (
  sample: Document,
  entries: Entries,
  before: Document,
  after: Document,
  casings: [Casing; 2],
) {
  name = [cased("new", casings[0]), cased("york", casings[1])]
  var restorer = taught([written(sample)])
  restorer.add_glossary(lines_of(entries).join("\n"))
  restorer.add_glossary("zed {name[0]} {name[1]}")
  restored = restorer.restore("{written(before)}zed new york {written(after)}")
  start = (restored.text.lower_ascii().find_bytes("zed") else panic("only case changes")) + 4
  for (from_byte, wanted) in [(start, name[0]), (start + 4, name[1])] {
    expect restored.text[from_byte..].starts_with(wanted)
      or restored.doubts.any(doubt => doubt.start == from_byte and doubt.alternatives.has(wanted))
  }
}
