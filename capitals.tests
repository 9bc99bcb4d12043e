fn taught(samples: [Str]) -> Restorer {
  var restorer = Restorer.new()
  for sample in samples { restorer.learn(sample) }
  restorer
}

// Whether `wanted` comes back from both its lowercase and its uppercase copy.
fn Restorer.recovers(self, wanted: Str) -> Bool {
  @restore(unicode.lower(wanted)).text == wanted and @restore(unicode.upper(wanted)).text == wanted
}

test "words get their usual spelling, and sentences a capital" {
  restorer = taught(["We told Alice that I saw McDonald at NASA with an iPhone."])
  expect restorer.recovers("Then I saw Alice. NASA told McDonald! iPhone sales rose.\n\nThe end")
  expect restorer.recovers("  (So I'm at Alice's desk, 3 doors down.)\r\n")
}

test "text with no words comes back as it is" {
  text = each("", " \n", "?!", "🙂")
  expect Restorer.new().restore(text).text == text
}

test "other alphabets are restored too" {
  restorer = taught(["Мы любим город Москва, and Émile saw ο Οδυσσέας on the Straße."])
  expect restorer.recovers("Город Москва, E\u{301}mile, Οδυσσέας, νέος")
  expect restorer.restore("THE STRASSE, the straße").text == "The Strasse, the Straße"
}

test "openings never outvote running text" {
  opening = each("Still it rains. ", "Still it rains\n", "- Still it rains\n", "a: \"STILL on\" ")
  expect taught([opening.repeat(100), "It is still here."]).recovers("We still wait.")
}

test "capitals that an opening doesn't explain still count there" {
  expect taught(["NASA flew. McDonald ran. iPhone sales rose."]).recovers("A NASA McDonald iPhone")
}

test "headings never outvote running text" {
  heading = each("The Annual Report\n", "THE ANNUAL REPORT\n", "# our Annual REPORT is out.\n")
  restorer = taught([heading.repeat(100), "We read the annual report."])
  expect restorer.recovers("See the annual report.")
}

test "a word that's only in headings keeps just the capitals that a heading doesn't explain" {
  expect taught(["Working With NASA\n\nANNUAL REPORT"]).recovers("An annual report, with NASA")
}
