// The package's main job, and README.md's examples. tests/ has a file for each finer subject.

import ./tests/helpers { annotated, recovers, taught }

test "words get their usual spelling, and sentences a capital" {
  restorer = taught(["We told Alice that I saw McDonald at NASA with an iPhone."])
  expect recovers(restorer, "Then I saw Alice. NASA told McDonald! iPhone sales rose.\n\nThe end")
  expect recovers(restorer, "  (So I'm at Alice's desk, 3 doors down.)\r\n")
}

test "text with no words comes back as it is" {
  text = each("", " \n", "?!", "🙂")
  expect Restorer.new().restore(text).text == text
}

test "separate lines each begin a sentence, and share no phrase" {
  restorer = taught(["It is new, in New York."])
  expect restorer.restore("IT IS NEW\nYORK\nIT IS").text == "It is New\nYork\nit is"
  expect restorer.restore("IT IS NEW\nYORK\nIT IS", lines: :separate).text
    == "It is new\nYork\nIt is"
}

test "the first example in README.md works as shown" {
  restorer = taught(["She left New York in a new car.", "We took the road to NASA."])
  restored = restorer.restore("WE TOOK A NEW ROAD TO NEW YORK, TO ZED")
  expect restored.text == "We took a new road to New York, to zed"
  expect restored.marked() == "We took a new road to New York, to [zed?]"
}

test "the glossaries in README.md work as shown" {
  var restorer = taught(["So we may go in June, and we may pay the bill."], "Bill Young\nIBM\nMay")
  text = "WE MAY PAY BILL YOUNG'S IBM BILL IN MAY."
  expect restorer.restore(text).marked() == "We [may?] pay Bill Young's IBM bill in May."
  restorer.add_glossary("we may")
  expect restorer.restore(text).marked() == "We may pay Bill Young's IBM bill in May."

  expect annotated(taught(["So, the, bill."], "Bill"), "THE BILL") == "The Bill"
  expect annotated(taught([], "Note: The"), "NOTE: THE") == "Note: The"
  overlapping = "Vincent van Gogh\nVan Gogh Museum\nVincent van Gogh Museum"
  expect annotated(taught([], overlapping), "VINCENT VAN GOGH MUSEUM") == "Vincent van Gogh Museum"
}
