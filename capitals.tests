import ./tests/helpers { annotated, recovers, taught }

test "words get their usual spelling, and sentences a capital" {
  restorer = taught(["We told Alice that I saw McDonald at NASA with an iPhone."])
  expect recovers(restorer, "Then I saw Alice. NASA told McDonald! iPhone sales rose.\n\nThe end")
  expect recovers(restorer, "  (So I'm at Alice's desk, 3 doors down.)\r\n")
}

test "text with no words comes back as it is" {
  text = each("", " \n", "?!", "🙂")
  expect Restorer.new().restore(text).text == text
}

test "a section's number doesn't hide the start of a sentence" {
  restorer = taught(["3.1 Each tenant pays the rent.\n\n".repeat(9), "We ask each tenant."])
  expect recovers(restorer, "We ask each tenant. We give 5 each.")
}

test "nor does it directly under a heading, or after a semicolon" {
  clauses =
    each("3. Payment\n3.1 The tenant pays.", "So we agree:\n3.1 You pay;\n3.2 The tenant pays.")
  restorer = taught(["So the tenant pays.", clauses, clauses, clauses, clauses])
  expect restorer.restore("SO THE TENANT PAYS.").marked() == "So the tenant pays."
  expect restorer.restore("SO\n3.1 THE TENANT PAYS.").marked() == "So\n3.1 the tenant pays."
}

fn annotated_after(sample: Str, text: Str) -> Text { annotated(taught([sample]), text) }

test annotated_after {
  "We saw Ann.", "ANN, ann, 12, 東京"            => "Ann, Ann, 12, 東京"
  "We saw Ann.", "zed, zed"                      => "Zed[unknown_word], zed[unknown_word Zed]"
  "Ann ran.", "ann, ann"                         => "Ann, ann[weak_evidence Ann]"
  "NASA ran.", "ran, nasa"                       => "Ran, NASA[weak_evidence nasa]"
  "We left New York.", "left, york"              => "Left, York[weak_evidence york]"
  "It may, in May.", "may, may"                  => "May, may[mixed_usage May]"
  "It may, may, may, May.", "may, may"           => "May, may[mixed_usage May]"
  "It may, may, may, may, May.", "may, may"      => "May, may"
  "A smith, Jo Smith, Al Smith.", "smith, smith" => "Smith, smith[mixed_usage Smith]"
  "It may, may, in May.", "in may"               => "In May[rare_phrase may]"
  "It may, may, may, in May, in May.", "in may"  => "In May"
  "So, in may, in May.", "in may"                => "In may[mixed_usage May]"
  "So, in May, in May, may be.", "in may be"     => "In May[mixed_usage may] be"
  "It is new, in New York.", "in new york"       => "In New York"
  "New York is new.", "is new york"              => "Is new[weak_evidence New] York"
  "So, a, b.", "a: b"                            => "A: b[unclear_opening B]"
  "So, a: b.", "a: b"                            => "A: b"
  "So, ca. ten.", "ca. ten"                      => "Ca. ten[unclear_opening Ten]"
  "So, ca. ten, ca. ten.", "ca. ten"             => "Ca. ten"
}

test "a phrase that's seen once is marked where a commoner one inside it disagrees" {
  expect annotated_after("a Red Car Co, red car, red car.", "a, red car co")
    == "A, Red[mixed_usage red] Car[mixed_usage car] Co"
}

test "a word that names spell in two ways is marked" {
  sample = "We met Ann DeVito, Bo Devito{each(".", ", Al DeVito, Di Devito, Devito.")}"
  expect annotated(taught([sample]), "devito") == "Devito[mixed_usage DeVito]"
}

test "after a dotted number, no sentence begins and the word is marked, until the samples show" {
  sample = "So we pay, and we go."
  expect recovers(taught([sample]), "3.1 we go.")
  expect annotated(taught([sample]), "3.1 WE GO.") == "3.1 we[unclear_opening We] go."
}

test "a timestamp doesn't hide the start of a sentence" {
  restorer =
    taught(["00:15 We pay.\n00:20 We go.\n00:25 We stay.\n00:30 We pay.\n\nAnd so, we go."])
  expect restorer.restore("00:40 AND SO, WE PAY.").marked() == "00:40 And so, we pay."
}

test "nor does a list's number" {
  restorer = taught(["1) You must pay.\n2) You must go.\n\nSo you must, and you do."])
  expect restorer.restore("3) YOU MUST GO.").marked() == "3) You must go."
}

test "a capital after a label counts if any sample has that word small" {
  many: List<Text> = List.filled(100, "1) We pay.")
  samples = each(many + ["1) we go."], ["1) we go."] + many)
  expect taught(samples).restore("1) WE PAY.").marked() == "1) We pay."

  restorer = taught([
    "00:15 We pay.\n00:20 You go.\n00:25 They stay.\n00:30 It ends.\n00:35 and so on.",
    "So we pay, you go, they stay and it ends.",
  ])

  expect restorer.restore("00:40 WE PAY.").marked() == "00:40 We pay."
}

test "a capital after a label counts if its word is only small in an address" {
  restorer = taught(["1) Pay now.\n2) Pay now.", "So we met at www.acme.com/pay."])
  expect restorer.restore("3) PAY NOW.").marked() == "3) Pay now."
}

test "any other capital there may be a name's, and shows nothing" {
  restored = taught(["a) Ann pays.\nb) Bob pays.", "So we pay."]).restore("A) WE PAY.")
  expect restored.marked() == "a) [we?] pay."
  expect restored.doubts[0].reason is :unclear_opening
}

test "a list's letters stay small, and its sentences get the samples' capitals" {
  restorer = taught(["a) You must pay.\nb) You must go.\n\nSo you must, and you do."])
  expect restorer.restore("A) YOU MUST GO.\nB) YOU MUST PAY.").marked()
    == "a) You must go.\nb) You must pay."
}

test "a label's letter doesn't follow the word that it looks like" {
  sample = "So you must pay, and I do."
  expect recovers(taught([sample]), "(i) you must pay.")
  expect annotated(taught([sample]), "(I) YOU MUST PAY.")
    == "(i) you[unclear_opening You] must pay."
}

test "a sample's label never outvotes the word that it looks like" {
  list = "(i) we pay.\n(ii) we go."
  restorer = taught([list, list, list, list, list, "So I do, and we go."])
  expect restorer.restore("WE GO, I PAY.").marked() == "We go, I pay."
}

test "a small label after a period doesn't teach that the sentence goes on" {
  restorer = taught(["a) You must pay.\nb) You must go.\nc) You must pay.\nd) So you go."])
  expect restorer.restore("YOU MUST PAY. YOU GO.").marked() == "You must pay. You go."
}

test "a small label doesn't turn a heading into running text" {
  restorer = taught(["(a) Sales of the New Model\n".repeat(4), "We like the new model."])
  expect restorer.restore("WE LIKE THE NEW MODEL.").marked() == "We like the new model."
}

test "a bare number or a time of day that opens a line can begin a known phrase" {
  restorer = taught([
    "We met at 9:30 AM, and I am glad. ".repeat(2),
    "We met on 5 May, and we may go. ".repeat(2),
  ])

  expect restorer.restore("5 MAY\n10:30 AM", lines: :separate).marked() == "5 May\n10:30 AM"
}

test "the limits in README.md" {
  expect recovers(taught(["1) We go.\n2) We go, we do."]), "12 we go, [1] we go")
  after_label = "1) {each("\"", "(", "- ")}we go"
  expect taught(["1) We go.\n2) We go, we do."]).restore(after_label).marked() == after_label
  expect recovers(taught(["00:00:15.500 We go.\n".repeat(9), "So, we do."]), "So, We go")
  expect recovers(taught(["(A) We go.\n(B) We go, we do."]), "(a) We go")
  expect recovers(taught(["It is on Oak Dr. west of town."]), "Ask Dr. west")

  heading = "The New Model at Acme Inc."
  expect recovers(taught(["{heading}\n".repeat(9), "So, new."]), "So, the New Model")
  set_apart = each("# {heading}\n", "{heading}\n---\n")
  expect recovers(taught([set_apart.repeat(9), "So, new."]), "So, the new model")
  expect recovers(
    taught(["The New Model of van Dyke\n".repeat(9), "So, new."]),
    "So, the New Model",
  )
}

test "doubts are marked in a copy of the text" {
  restored = taught(["We saw Émile."]).restore("ÉMILE SAW ÆSOP'S, ÉMILE")
  expect restored.text == "Émile saw æsop's, Émile"
  expect restored.marked() == "Émile saw [æsop?]'s, Émile"
  expect restored.marked("<i>", "</i>") == "Émile saw <i>æsop</i>'s, Émile"
}

test "each of several doubts is marked in its place, though case changes the size of words" {
  restored = taught(["So, Ⱥb."]).restore("\u{212A}G ⱥb, ⱥc. ⱥd-ẞE ⱥb ZED")
  expect restored.marked() == "[Kg?] Ⱥb, [ⱥc?]. [Ⱥd?]-[ße?] Ⱥb [zed?]"
}

test "separate lines each begin a sentence, and share no phrase" {
  restorer = taught(["It is new, in New York."])
  expect restorer.restore("IT IS NEW\nYORK\nIT IS").text == "It is New\nYork\nit is"
  expect restorer.restore("IT IS NEW\nYORK\nIT IS", lines: :separate).text
    == "It is new\nYork\nIt is"
}
