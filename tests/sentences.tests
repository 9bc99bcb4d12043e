// Where a sentence begins, in a sample and in the text that's restored. labels.tests has the
// sentences that follow a label or a dotted number.

import ../capitals { Restorer }
import ./documents { Document, cased, written }
import ./helpers { chars_with, recovers, taught }

test "openings never outvote running text" {
  opening = each("Still it rains. ", "Still it rains\n", "- Still it rains\n", "a: \"STILL on\" ")
  expect recovers(taught([opening.repeat(100), "It is still here."]), "We still wait.")
}

test "capitals that an opening doesn't explain still count" {
  expect recovers(taught(["NASA flew. McDonald ran. iPhone sales rose."]), "A NASA McDonald iPhone")
}

// Ways to reach the start of a sentence, each with a word in the same alphabet.
const lead_ins: List<(Text, Text)> = [
  ("So. ", "they"),
  ("So 5 ms. ", "they"),
  ("So 2.5\u{A0}ms.\n", "they"),
  ("So the prof's. ", "they"),
  ("So.\n\n3.1 ", "they"),
  ("So.\n10.2.1\t", "they"),
  ("Πού; ", "νέα"),
  ("Πού\u{37E} ", "νέα"),
  ("Այո։ ", "նոր"),
]

test "however a sentence starts, its capital is learned for that place and no other" (
  others: Document,
) {
  (lead_in, word) = each(lead_ins)
  opening = "{lead_in}{cased(word, :title)} ran.\n\n"
  restorer = taught([opening.repeat(9) + "So, {word} ran.", written(others)])
  expect restorer.restore("so, {word} ran, 5 {word}").marked() == "So, {word} ran, 5 {word}"
  expect restorer.restore(opening).text == opening
}

test "the period of a unit or a possessive is no title's" {
  opening = each("It took 5 ms. However, it ran. ", "At the Dr's. However, it ran. ")
  expect recovers(taught([opening.repeat(9), "It is, however, slow."]), "It is, however, slow.")
  expect recovers(taught(["It takes 5 ms in all."]), "It takes 9 ms. In all, it is slow.")
}

test "Greek questions and Armenian sentences end in their own marks" {
  greek = taught(["Τι κάνεις; Είμαι καλά. ".repeat(9), "Εγώ είμαι καλά."])
  expect recovers(greek, "Εγώ είμαι καλά. Τι κάνεις; Εγώ είμαι καλά.")
  expect recovers(Restorer.new(), "Ես տանն եմ։ Նա տանն է։")
}

test "an emoji doesn't hide the start of a sentence" {
  warning = "⚠\u{FE0F} Check the oil. "
  expect recovers(Restorer.new(), warning)
  expect recovers(taught([warning.repeat(9), "We check the oil."]), "We check the oil.")
}

test "no emoji or mark between two sentences hides the second one's start" {
  emoji = chars_with("Emoji").filter(c => not c.is_digit())
  marks = chars_with("M").filter(c => c != '\u{345}')  // By rule 2, this one is the letter iota.
  for sign in emoji.map(c => "{c}\u{FE0F}") + marks.map(mark => "☺{mark}") {
    restorer = taught(["So. {sign} New. {sign}New.", "So, new."])
    expect restorer.restore("so, new").marked() == "So, new"
    expect restorer.restore("so. {sign} new").marked().ends_with(" New")
    expect restorer.restore("so. {sign}new").doubts.is_empty()
  }
}

test "with no samples, each stop has its usual meaning" {
  expect recovers(Restorer.new(), `One: two, e.g. three... four. "Why?" she said, "Five." Six`)
}

test "a comma or a period after a question decides whether the sentence goes on" {
  expect recovers(Restorer.new(), `We asked "why?", and then we left.`)
  expect recovers(taught(["So, Yahoo."]), "We use Yahoo!, which won (at last!); and so on.")
  expect recovers(taught([`"Why?" she said. `.repeat(2)]), "We won (at last!). Then we left.")
}

test "no sentence begins after a bracketed outcry, or after a ! that's no outcry" {
  expect recovers(
    Restorer.new(),
    each("We won [at last!] and left.", "So a != b", "Use !important"),
  )
}

test "the last mark after a ? or ! decides whether a sentence begins, whatever it closes" {
  outcry = each("?", "!", "?!")
  (last, next) = each(("", "then"), (",", "then"), (";", "then"), (".", "Then"))
  for closer in chars_with("Pe") + chars_with("Pi") + chars_with("Pf") + ['"', '\'', '`'] {
    text = "So{outcry}{closer}{last} {next}"
    expect Restorer.new().restore(text).text == text
  }

  text = "So{outcry}{last} {if last == "" { "Then" } else { next }}"
  expect Restorer.new().restore(text).text == text
}

test "the samples show which periods don't end a sentence" {
  expect recovers(taught(["It took approx. five days."]), "Wait approx. ten days. Then go.")
}

test "the samples show whether a colon is followed by a capital" {
  expect recovers(taught(["Note: The door is by the stairs."]), "Warning: Mind the step.")
  expect recovers(taught(["We met two: Ann and Bo."]), "Bring this: a map.")
}

test "a name after an abbreviation doesn't make it the end of a sentence" {
  expect recovers(taught(["He left the U.S. Army. ".repeat(9)]), "Some U.S. troops")
}

test "after a colon or the like, a capital needs its own sample to have the word small" {
  stop = each(": ", "... ", ", e.g. ", "?\" ")
  restorer = taught(["So{stop}We pay. ".repeat(9), "So we pay, e.g, so."])
  expect restorer.restore("so{stop}we pay").marked() == "So{stop}[we?] pay"
}
