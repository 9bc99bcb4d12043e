import ./tests/helpers { annotated, recovers, taught }

test "words get their usual spelling, and sentences a capital" {
  restorer = taught(["We told Alice that I saw McDonald at NASA with an iPhone."])
  expect recovers(restorer, "Then I saw Alice. NASA told McDonald! iPhone sales rose.\n\nThe end")
  expect recovers(restorer, "  (So I'm at Alice's desk, 3 doors down.)\r\n")
}

test "text with no words comes back as it is" {
  text = each("", " \n", "?!", "🙂")
  expect Restorer.new().restore(text).text == text
}

fn annotated_after(sample: Str, text: Str) -> Text { annotated(taught([sample]), text) }

test annotated_after {
  "We saw Ann.", "ANN, ann, 12, 東京"            => "Ann, Ann, 12, 東京"
  "We saw Ann.", "zed, zed"                      => "Zed[unknown_word], zed[unknown_word Zed]"
  "Ann ran.", "ann, ann"                         => "Ann, ann[weak_evidence Ann]"
  "NASA ran.", "ran, nasa"                       => "Ran, NASA[weak_evidence nasa]"
  "We left New York.", "left, york"              => "Left, York[weak_evidence york]"
  "It may, in May.", "may, may"                  => "May, may[mixed_usage May]"
  "It may, may, may, May.", "may, may"           => "May, may[mixed_usage May]"
  "It may, may, may, may, May.", "may, may"      => "May, may"
  "A smith, Jo Smith, Al Smith.", "smith, smith" => "Smith, smith[mixed_usage Smith]"
  "It may, may, in May.", "in may"               => "In May[rare_phrase may]"
  "It may, may, may, in May, in May.", "in may"  => "In May"
  "So, in may, in May.", "in may"                => "In may[mixed_usage May]"
  "So, in May, in May, may be.", "in may be"     => "In May[mixed_usage may] be"
  "It is new, in New York.", "in new york"       => "In New York"
  "New York is new.", "is new york"              => "Is new[weak_evidence New] York"
  "So, a, b.", "a: b"                            => "A: b[unclear_opening B]"
  "So, a: b.", "a: b"                            => "A: b"
  "So, ca. ten.", "ca. ten"                      => "Ca. ten[unclear_opening Ten]"
  "So, ca. ten, ca. ten.", "ca. ten"             => "Ca. ten"
}

test "a phrase that's seen once is marked where a commoner one inside it disagrees" {
  expect annotated_after("a Red Car Co, red car, red car.", "a, red car co")
    == "A, Red[mixed_usage red] Car[mixed_usage car] Co"
}

test "a word that names spell in two ways is marked" {
  sample = "We met Ann DeVito, Bo Devito{each(".", ", Al DeVito, Di Devito, Devito.")}"
  expect annotated(taught([sample]), "devito") == "Devito[mixed_usage DeVito]"
}

test "the limits in README.md" {
  expect recovers(taught(["1) We go.\n2) We go, we do."]), "12 we go, [1] we go")
  after_label = "1) {each("\"", "(", "- ")}we go"
  expect taught(["1) We go.\n2) We go, we do."]).restore(after_label).marked() == after_label
  expect recovers(taught(["00:00:15.500 We go.\n".repeat(9), "So, we do."]), "So, We go")
  expect recovers(taught(["(A) We go.\n(B) We go, we do."]), "(a) We go")
  expect recovers(taught(["It is on Oak Dr. west of town."]), "Ask Dr. west")

  heading = "The New Model at Acme Inc."
  expect recovers(taught(["{heading}\n".repeat(9), "So, new."]), "So, the New Model")
  set_apart = each("# {heading}\n", "{heading}\n---\n")
  expect recovers(taught([set_apart.repeat(9), "So, new."]), "So, the new model")
  expect recovers(
    taught(["The New Model of van Dyke\n".repeat(9), "So, new."]),
    "So, the New Model",
  )
}

test "doubts are marked in a copy of the text" {
  restored = taught(["We saw Émile."]).restore("ÉMILE SAW ÆSOP'S, ÉMILE")
  expect restored.text == "Émile saw æsop's, Émile"
  expect restored.marked() == "Émile saw [æsop?]'s, Émile"
  expect restored.marked("<i>", "</i>") == "Émile saw <i>æsop</i>'s, Émile"
}

test "each of several doubts is marked in its place, though case changes the size of words" {
  restored = taught(["So, Ⱥb."]).restore("\u{212A}G ⱥb, ⱥc. ⱥd-ẞE ⱥb ZED")
  expect restored.marked() == "[Kg?] Ⱥb, [ⱥc?]. [Ⱥd?]-[ße?] Ⱥb [zed?]"
}

test "separate lines each begin a sentence, and share no phrase" {
  restorer = taught(["It is new, in New York."])
  expect restorer.restore("IT IS NEW\nYORK\nIT IS").text == "It is New\nYork\nit is"
  expect restorer.restore("IT IS NEW\nYORK\nIT IS", lines: :separate).text
    == "It is new\nYork\nIt is"
}
