// How a glossary's entries spell and mark words, through the public interface.

import ../capitals { Lines, Restorer }

fn taught(samples: [Text], entries: Str) -> Restorer {
  var restorer = Restorer.new()
  for sample in samples { restorer.learn(sample) }
  restorer.add_glossary(entries)
  restorer
}

// The restored text, with each doubt's reason and alternatives in brackets after its word.
fn Restorer.annotated(self, text: Str, lines: Lines = :wrapped) -> Text {
  restored = @restore(text, lines)
  var annotated = restored.text
  for doubt in reverse restored.doubts {
    note = "{doubt.reason.name} {doubt.alternatives.join(" ")}"
    annotated.insert(doubt.end, "[{note.trim_end()}]")
  }

  annotated
}

test "names are spelled as listed, and their words keep their habits elsewhere" {
  restorer = taught(["We paid the bill to a young man."], "Bill Young\nIBM\nBank of the West")
  expect restorer.annotated("WE PAID BILL YOUNG'S BILL TO IBM.")
    == "We paid Bill Young's bill to IBM."
  expect restorer.annotated("THE BANK OF THE\nWEST PAID THE WEST.")
    == "The Bank of the\nWest paid the west[unknown_word West]."
}

test "a longer entry outranks a known phrase, but not across separate lines" {
  restorer = taught(List.filled(5, "We like the new model."), "New Model")
  expect restorer.annotated("WE LIKE THE NEW MODEL.") == "We like the New Model."
  expect restorer.annotated("THE NEW\nMODEL", :separate) == "The new\nModel"
}

test "a longer entry gets a sentence's capital but no title's, and a one-word entry gets both" {
  restorer = taught(["We met Mr. Fox and Mr. Ray."], "van Dyke\nbrown\nMr")
  expect restorer.annotated("VAN DYKE MET MR. VAN DYKE AND MR. BROWN.")
    == "Van Dyke met Mr. van Dyke and Mr. Brown."
}

test "an entry may have punctuation and numbers" {
  restorer = taught(["We met on the net, and we paid."], "Acme Inc. of St. Louis\n.NET\nRoute 66")
  text = "WE MET ACME INC. OF ST. LOUIS ON ROUTE 66, ON .NET, ON NET AND ON ROUTE 9."
  expect restorer.annotated(text)
    == "We met Acme Inc. of St. Louis on Route 66, on .NET, on net and on route[unknown_word Route] 9."
}

test "a longer entry's other words get no capital and no doubt from their place" {
  entry = each("Yahoo! mail", "Dr. no", "Re: mail", "So, \"mail\"", "U.S. mail", "3.1 mail")
  expect taught([], entry).annotated(entry) == entry
}

test "an entry's own capitals stay as they are at an opening" {
  entry = each("iPhone", "eBay Motors")
  expect taught([], entry).annotated("{entry}. {entry}") == "{entry}. {entry}"
}

test "a one-word entry replaces any habit, and the doubts that came with it" {
  sample = each("So, tenant, tenant.", "So, tenant, TENANT.", "TENANT ran, so.", "So, Jo Tenant.")
  entry = each("Tenant", "tenant")
  expect taught([sample], entry).annotated("SO, TENANT") == "So, {entry}"
}

test "a longer entry spells a label, and a one-word entry doesn't" {
  restorer = taught(["(1) we go, so."], "I\nExhibit (B)\n(c) Acme\n(D) Team")
  text = "(i) we go, I go, Exhibit\n(B) we go.\n\n(c) Acme.\n\n(D) Team"
  expect restorer.annotated(text) == text
}

test "a matched word is still marked for an unclear opening" {
  restorer = taught(["So, so, Van."], "van\nde Vries\nIBM")
  expect restorer.annotated("SO: VAN: DE VRIES: IBM")
    == "So: van[unclear_opening Van]: de[unclear_opening De] Vries: IBM"
}
