// The rules for a line's prefix, which is a label or a dotted number, tried on each form of one.

import random
import unicode
import ../capitals { Lines, Restorer }
import ./helpers { annotated, recovers, taught }

// This has every label's letters in running text, so that none is unknown.
const plain_text =
  "So, we pay, am, a, q, é, ß, ω, i, iv, viii, xix, xxx, ab, vix, pm, a.m, p.m, so."

fn list_labels() -> List<Text> {
  items: List<Text> = [
    "1",
    "104",
    "٣",
    "a",
    "q",
    "é",
    "e\u{301}",
    "ß",
    "ω",
    "i",
    "iv",
    "viii",
    "xix",
    "xxx",
    "Q",
    "XIX",
  ]
  items.flat_map(item => ["{item})", "({item})", "[{item}]"])
}

fn times() -> List<Text> {
  clocks: List<Text> = ["00:15", "9:30", "1:02:03", "120:00"]
  clocks.flat_map(clock => ["{clock}", "({clock})", "[{clock}]"])
}

// The last word of `text` as it's restored, with a ? if it's marked.
fn Restorer.last_word(self, text: Str, lines: Lines = :wrapped) -> Text {
  marked = @restore(text, lines).marked("", "?")
  unicode.split_suffix_where(marked, c => unicode.is_letter(c) or c == '?').1
}

// What is a label

test "a label may open any line, and its next word's capital never outvotes running text" {
  before = each("", "\u{FEFF}", "So.\n\n", "So.\r\n  ", "So we\n\t", "So:\n\u{A0}", "# So\n")
  space = each(" ", "\t", "\u{A0} ", " **")
  for label in list_labels() + times() {
    line = "{before}{label}{space}"
    restorer = taught(List.filled(9, "{line}We pay, so we pay.") + [plain_text])
    expect restorer.restore("so, we, 5 we").marked() == "So, we, 5 we"
    expect restorer.last_word("{line}we", :wrapped) == "We"
    expect restorer.last_word("{line}we", :separate) == "We"
  }
}

test "text that only looks like a label is none" {
  restorer = taught(["1) We pay.\n00:15 We pay.\n".repeat(2) + plain_text])
  for start in [
    "12 ", "a ", "iv ", "ab) ", "(vix) ", "1,000) ", "(3.1) ", "a] ", "(a] ", "[a) ", "(a ",
    "((a) ", "( a) ", "a's) ", "a)", "a)\n", "a)\r\n", "so [1] ", "so a) ", "so\n- a) ", "# 1) ",
    "\"a) ", "1:2 ", "1:234 ", "1:02:03:04 ", "00:15) ", "(00:15 ", "00:15\n", "00:15\r\n",
    "so 00:15 ", "10:30 am ", "[10:30 pm] ",
  ] {
    expect restorer.last_word("{start}we") == "we"
  }
}

test "a time is no label before AM or PM" {
  half = each("AM", "PM", "A.M", "P.M", "am", "pm", "a.m", "p.m")
  time = each("9:30 ", "1:02:03\u{A0}")
  restorer = taught(["00:15 We pay, so we pay.\n{time}{half}. So.\n".repeat(2)])
  expect restorer.restore("{time}{half}. So, {half}").marked() == "{time}{half}. So, {half}"
  expect restorer.restore("[9:30] {half}").marked() == "[9:30] {half}"
  expect restorer.last_word("{time}amy") == "Amy?"
}

test "a bare number or a time of day that opens a line can begin a known phrase" {
  restorer = taught([
    "We met at 9:30 AM, and I am glad. ".repeat(2),
    "We met on 5 May, and we may go. ".repeat(2),
  ])

  expect restorer.restore("5 MAY\n10:30 AM", lines: :separate).marked() == "5 May\n10:30 AM"
}

test "a number that looks like a label is still part of a phrase" {
  restorer = taught(["We may, we may (on May\n5) go.\n9:30 AM is when I am, I am.\n".repeat(2)])
  expect restorer.restore("go, may 7, 8 am").marked() == "Go, May 7, 8 AM"
}

// Whether a sentence begins after a prefix

test "after a prefix, the samples decide whether a sentence begins, and until then it's marked" {
  (ups, downs, wanted) = each(
    (0, 0, "we?"),
    (1, 0, "We?"),
    (2, 0, "We"),
    (0, 1, "we"),
    (2, 2, "we?"),
    (7, 2, "We?"),
    (8, 2, "We"),
  )

  for prefix in list_labels() + times() + ["3.1"] {
    sample = "{prefix} We pay.\n".repeat(ups) + "{prefix} we pay.\n".repeat(downs) + plain_text
    expect taught([sample]).last_word("{prefix} we") == wanted
  }
}

test "after a dotted number, no sentence begins and the word is marked, until the samples show" {
  sample = "So we pay, and we go."
  expect recovers(taught([sample]), "3.1 we go.")
  expect annotated(taught([sample]), "3.1 WE GO.") == "3.1 we[unclear_opening We] go."
}

test "a timestamp doesn't hide the start of a sentence" {
  restorer =
    taught(["00:15 We pay.\n00:20 We go.\n00:25 We stay.\n00:30 We pay.\n\nAnd so, we go."])
  expect restorer.restore("00:40 AND SO, WE PAY.").marked() == "00:40 And so, we pay."
}

test "a list's number doesn't hide the start of a sentence" {
  restorer = taught(["1) You must pay.\n2) You must go.\n\nSo you must, and you do."])
  expect restorer.restore("3) YOU MUST GO.").marked() == "3) You must go."
}

test "a capital after a label counts if any sample has that word small" {
  many: List<Text> = List.filled(100, "1) We pay.")
  samples = each(many + ["1) we go."], ["1) we go."] + many)
  expect taught(samples).restore("1) WE PAY.").marked() == "1) We pay."

  restorer = taught([
    "00:15 We pay.\n00:20 You go.\n00:25 They stay.\n00:30 It ends.\n00:35 and so on.",
    "So we pay, you go, they stay and it ends.",
  ])

  expect restorer.restore("00:40 WE PAY.").marked() == "00:40 We pay."
}

test "a capital after a label counts if its word is only small in an address" {
  restorer = taught(["1) Pay now.\n2) Pay now.", "So we met at www.acme.com/pay."])
  expect restorer.restore("3) PAY NOW.").marked() == "3) Pay now."
}

test "a capital after a label shows nothing if no sample has that word small" {
  restored = taught(["a) Ann pays.\nb) Bob pays.", "So we pay."]).restore("A) WE PAY.")
  expect restored.marked() == "a) [we?] pay."
  expect restored.doubts[0].reason is :unclear_opening
}

test "a dotted number that goes on with a sentence neither begins one nor shows that others do" {
  line = each("So\n", "So;\n", "So,\n", "3. Payment\n") + "3.1 "
  expect taught(["{line}We pay.\n\n".repeat(9), plain_text]).last_word("3.1 we") == "we?"
  expect taught(["{line}we pay.\n\n".repeat(9), plain_text]).last_word("3.1 we") == "we?"
  expect taught(["3.1 We pay.\n\n".repeat(9), plain_text]).last_word("{line}we") == "we"
}

test "list labels, times and dotted numbers are counted apart, and each kind's forms together" {
  kinds: List<List<Text>> = [list_labels(), times(), ["3.1", "10.2.1"]]
  shown = each(0..3)
  restorer = taught(["{kinds[shown][0]} We pay.\n".repeat(2) + plain_text])
  for kind, prefixes in kinds {
    for prefix in prefixes {
      expect restorer.last_word("{prefix} we") == if kind == shown { "We" } else { "we?" }
    }
  }
}

test "what follows a prefix is learned alike, however the lines are dealt among samples" (
  seed: u64,
) {
  prefixes: List<Text> = ["1)", "00:15", "3.1"]
  var rng = random.new(seed), lines = List<Text>()
  for _ in 0..rng.below(30) {
    word = ["We", "We", "You", "You", "Ann", "I", "WE", "we"][rng.below(8)]
    lines.push("{prefixes[rng.below(3)]} {word} pay.")
  }

  for line in ["So we pay.", "# So you pay", "So Ann pays.", "(i) 5", "So i pay."] {
    if rng.below(2) == 0 { lines.push(line) }
  }

  whole = taught([lines.join("\n\n")])
  rng.shuffle(edit lines)
  dealt = taught(lines.chunks(1 + rng.below(4)).map(chunk => chunk.join("\n\n")))
  for prefix in prefixes {
    expect dealt.restore("{prefix} pay") == whole.restore("{prefix} pay")
  }
}

// A sample's capital after a prefix

test "whatever stands between a label and a capital, that never outvotes running text" {
  opening =
    each("1)", "(a)", "00:15", "[00:15]") + each(" ", " *", " \"", " - ", " / ", " (", " \n")
  (word, capitalized) = each(("we", "We"), ("am", "Am"))
  restorer = taught(["{opening}{capitalized} so.\n".repeat(9), plain_text])
  expect restorer.restore("so, {word}, 5 {word}").marked() == "So, {word}, 5 {word}"
}

test "a dotted number doesn't hide the start of a sentence" {
  restorer = taught(["3.1 Each tenant pays the rent.\n\n".repeat(9), "We ask each tenant."])
  expect recovers(restorer, "We ask each tenant. We give 5 each.")
}

test "a clause's capital is discounted directly under a heading, or after a semicolon" {
  clauses =
    each("3. Payment\n3.1 The tenant pays.", "So we agree:\n3.1 You pay;\n3.2 The tenant pays.")
  restorer = taught(["So the tenant pays.", clauses, clauses, clauses, clauses])
  expect restorer.restore("SO THE TENANT PAYS.").marked() == "So the tenant pays."
  expect restorer.restore("SO\n3.1 THE TENANT PAYS.").marked() == "So\n3.1 the tenant pays."
}

test "a capital after a dotted number and emphasis never outvotes running text" {
  restorer = taught(["3.1 {each("*", "**", "_")}We pay.\n".repeat(9), plain_text])
  expect restorer.restore("so, we, 5 we").marked() == "So, we, 5 we"
}

// A line, with each way to end it in one mark or none.
fn lines_before() -> List<Text> {
  marks = "!\"#$%&'()*+,-./:;<=>?@[\\]^_`\{|}~…—”".char_list().map(mark => "So{mark}\n")
  marks + ["So\n", "So \r\n  ", "So Dr.\n", "3. Payment\n", "So, or\n", "So\n---\n", "So 3.1\n"]
}

test "whatever ends the line before, a capital after a prefix never outvotes running text" {
  prefix = each("3.1 ", "10.2.1\t", "3.1 **", "§3.1 ", "1) ", "00:15 ")
  word = each("We", "WE")
  for before in lines_before() {
    restorer = taught(["{before}{prefix}{word} pay.\n\n".repeat(9), plain_text])
    expect restorer.restore("so, we, 5 we pay").marked() == "So, we, 5 we pay"
  }
}

test "a capital after a number that's no prefix counts, as does a small word after a dotted one" {
  number = each("So 3.1", "So\n31", "So\n3.1's")
  expect taught(["{number} May go.\n\n".repeat(9), "So, may."]).last_word("so, may") == "May"
  expect taught(["So\n3.1 may go.\n\n".repeat(9), "So, May."]).last_word("so, may") == "may"
}

// A label's own letters

test "a list's letters stay small, and its sentences get the samples' capitals" {
  restorer = taught(["a) You must pay.\nb) You must go.\n\nSo you must, and you do."])
  expect restorer.restore("A) YOU MUST GO.\nB) YOU MUST PAY.").marked()
    == "a) You must go.\nb) You must pay."
}

test "a label's letter doesn't follow the word that it looks like" {
  sample = "So you must pay, and I do."
  expect recovers(taught([sample]), "(i) you must pay.")
  expect annotated(taught([sample]), "(I) YOU MUST PAY.")
    == "(i) you[unclear_opening You] must pay."
}

test "a label's letters come back small wherever it stands, and are only marked if they're unknown" {
  before = each("", "So.\n\n", "So.\n", "So:\n", "So\n", "So Dr.\n")
  lines = each(Lines.all)
  for label in list_labels().map(label => unicode.fold_simple(label)) {
    item = label.trim_prefix("(").trim_prefix("[").trim_suffix(")").trim_suffix("]")
    capital = unicode.upper(item)
    text = "{before}{label} "
    for sample in ["So, {capital}, so.", "{capital} so.", "So, {item}, {capital}, so."] {
      expect taught([sample, "So, Dr, so."]).restore(text, lines).marked() == text
    }

    has_case = item.chars.any(c => unicode.upper_char(c) != c)  // ß has no capital of its own.
    unknown = if has_case { label.replace(item, "{item}?") } else { label }
    expect taught(["So, Dr, so."]).restore(text, lines).marked("", "?") == "{before}{unknown} "
  }
}

test "a known phrase still spells a label's letters" {
  restorer = taught(["So, vitamin C, so, Henry VIII, so. ".repeat(2)])
  text = each("So (vitamin\nC) ", "So (Henry\nVIII) ")
  expect restorer.restore(text).marked() == text
}

test "a small label is known, even if no other word on its line has case" {
  expect taught(["a) 50\nb) 東京"]).restore("A) 7\nB) 8").marked() == "a) 7\nb) 8"
}

test "a word that's only seen as a label is known as one, and unknown anywhere else" {
  before = each("So.\n\n", "So, and\n", "So, Dr.\n")
  label = each("iv)", "(iv)", "IV)", "[IV]")
  restorer = taught(["{before}{label} we pay.\n".repeat(9), "So, and, Dr, so."])
  restored = restorer.restore("(IV) WE PAY, IV, AND IV, DR. IV. IV")
  expect restored.marked() == "(iv) we pay, [iv?], and [iv?], Dr. [Iv?]. [Iv?]"
  expect restored.doubts.all(doubt => doubt.reason is :unknown_word)
}

test "a sample's label never outvotes the word that it looks like" {
  list = "(i) we pay.\n(ii) we go."
  restorer = taught([list, list, list, list, list, "So I do, and we go."])
  expect restorer.restore("WE GO, I PAY.").marked() == "We go, I pay."
}

test "no label outvotes running text, even as the neighbor of the line before" {
  before = each("So.\n\n", "So, and\n", "So, Dr.\n")
  line = each("i) we pay.", "(i) we pay.", "[i] We Pay")
  restorer = taught(["{before}{line}\n".repeat(9), "So, I, and, Dr, so."])
  expect restorer.restore("so, i, and i, dr. i").marked() == "So, I, and I, Dr. I"
}

test "a small label after a period doesn't teach that the sentence goes on" {
  restorer = taught(["a) You must pay.\nb) You must go.\nc) You must pay.\nd) So you go."])
  expect restorer.restore("YOU MUST PAY. YOU GO.").marked() == "You must pay. You go."
}

test "a small label doesn't turn a heading into running text" {
  restorer = taught(["(a) Sales of the New Model\n".repeat(4), "We like the new model."])
  expect restorer.restore("WE LIKE THE NEW MODEL.").marked() == "We like the new model."
}

test "a list teaches the same about other words, whether it has letters or numbers" {
  before = each("We pay.\n", "We pay:\n", "We pay...\n", "We pay, e.g.\n", "We pay.\n\n")
  item = each("The New Moon", "THE NEW MOON", "THE NEW MOON.", "I go.", "the New Moon.", "We go.")
  text = "we pay. we pay: we pay... we pay, e.g. the new moon\n1) we go"
  wanted = taught(["{before}(1) {item}\n".repeat(9), "So, new, we go."]).restore(text)
  for label in list_labels() {
    expect taught(["{before}{label} {item}\n".repeat(9), "So, new, we go."]).restore(text) == wanted
  }
}
