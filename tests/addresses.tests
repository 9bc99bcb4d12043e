// How email and web addresses are spelled and marked, through the public interface.

import ../capitals { Lines, Restorer }
import ./helpers { annotated, taught }

const names = "We met Ann and Bill in June, and we wrote to them."

test "an address that opens a line is small, and is marked if it's unknown" {
  expect annotated(taught([names]), "ANN@ACME.COM\nWWW.ACME.COM\nANN", :separate)
    == "ann@acme.com[unknown_word Ann@acme.com]\nwww.acme.com[unknown_word Www.acme.com]\nAnn"
}

test "a link's words are small, however they're written elsewhere" {
  expect annotated(taught([names]), "WE WROTE TO HTTPS://ACME.COM/JUNE?TO=ANN IN JUNE.")
    == "We wrote to https[unknown_word Https]://acme.com[unknown_word Acme.com]"
      + "/june?to=ann in June."
}

test "an email address takes in the words that are joined to it, and passes no capital on" {
  expect annotated(taught([names]), "WE MET BILL. ANN-MARIE+NEWS@BIG-BANK.COM WROTE TO ANN.")
    == "We met Bill. ann-marie[unknown_word Marie]"
      + "+news@big[unknown_word News@big]-bank.com[unknown_word Bank.com] wrote to Ann."
}

test "a link ends at a comma or a bracket" {
  text = "BILL,WWW.ACME.COM/ANN,JUNE\n[ANN](HTTP://ACME.COM/BILL)"
  expect annotated(taught([names]), text, :separate)
    == "Bill,www.acme.com[unknown_word Www.acme.com]/ann,June\n"
      + "[Ann](http[unknown_word Http]://acme.com[unknown_word Acme.com]/bill)"
}

test "an address ends where its line wraps" {
  expect annotated(taught(["So, Ann, Bill, www.acme.com, so."]), "SO, WWW.ACME.COM/ANN-\nBILL.")
    == "So, www.acme.com/ann-\nBill."
}

test "an address that the samples have with capitals is small, and isn't marked" {
  restorer = taught(["We wrote to them, and Sales@Acme.com wrote to us."])
  expect annotated(restorer, "WE WROTE TO SALES@ACME.COM.") == "We wrote to sales@acme.com."
}

test "an unclear opening doesn't mark an address" {
  expect annotated(taught(["We met at www.acme.com in June."]), "WE MET: WWW.ACME.COM")
    == "We met: www.acme.com"
}

test "a bare domain and a word with an @ but no period are no addresses" {
  expect annotated(
    taught(["We use Folding@home and Amazon.com."]),
    "WE USE AMAZON.COM AND FOLDING@HOME.",
  ) == "We use Amazon.com and Folding@home."
}

test "no place gives an address a capital or a doubt" {
  restorer = taught(["1) So, so, Dr, a@b.c, www.a, ftp, a.\n2) So, so."])
  before =
    each("", "So. ", "So? ", "So\n\n", "# ", "So\n- ", "So, \"", "Dr. ", "1) ", "So... ", "3.1 ")
  text = "{before}{each("a@b.c", "a-a@b.c", "www.a", "ftp://a")} so"
  expect annotated(restorer, text, each(Lines.all)) == text
}

test "mixed usage, weak evidence and a rare phrase only mark a word outside an address" {
  (sample, outside) = each(
    ("So, www.a, to, may, May.", "to-may[mixed_usage May]"),
    ("MAY ran, so, www.a, to.", "to-MAY[weak_evidence may]"),
    ("So, www.a, May, May, to may.", "to-may[rare_phrase May]"),
  )

  expect annotated(taught([sample]), "SO, TO-MAY, WWW.A/TO-MAY") == "So, {outside}, www.a/to-may"
}

test "a word that's only seen as a label is unknown in an address" {
  expect annotated(taught(["(b) so, www.a"]), "WWW.A/B") == "www.a/b[unknown_word B]"
}

test "an unknown word of an address has the same alternative wherever it stands" {
  restored = Restorer.new().restore("A@B.C, A@B.C")
  expect restored.doubts.map(doubt => doubt.alternatives.join(" ")) == ["A@b.c", "A@b.c"]
}

test "a sample's address still teaches its words" {
  expect annotated(taught(["So, www.acme.com/Zed, so."]), "SO, ZED") == "So, Zed"
}

test "a known phrase still spells its words, in an address too" {
  restorer = taught(["So we wrote to Sales@Acme.com, in New York, at www.a, so."])
  expect annotated(restorer, "TO SALES@ACME.COM, WWW.A/NEW-YORK/NEW")
    == "To Sales@Acme.com, www.a/New-York/new"
}

test "a phrase that begins with a small address gets no sentence's capital" {
  expect annotated(taught(["So, a@b.c wrote."]), "A@B.C WROTE.") == "a@b.c wrote."
}

test "an entry's capitals are only offered in an address" {
  restorer = taught(["So, www.a, so."], "Sales@Acme.com\nIBM\nBill Young")
  expect annotated(restorer, "SALES@ACME.COM, WWW.A/IBM/BILL YOUNG")
    == "sales@acme.com[glossary_conflict Sales@Acme.com], "
      + "www.a/ibm[glossary_conflict IBM]/bill[glossary_conflict Bill] Young"
}

test "an address that's listed small isn't marked, wherever it stands" {
  restorer = taught(["So, Dr, so."], "ann@acme.com\nIBM\nwww.acme.com/ibm")
  text = "{each("", "So: ", "Dr. ")}{each("ann@acme.com", "www.acme.com/ibm")}"
  expect annotated(restorer, text) == text
}

test "only a longer entry outranks a phrase's capitals in an address" {
  (entries, wanted) = each(
    ("york", "New-York[glossary_conflict york]"),
    ("York", "New-York"),
    ("NEW York", "NEW-York"),
    ("www.a/new-york", "new-york"),
  )

  expect annotated(taught(["So, www.a, New York."], entries), "WWW.A/NEW-YORK") == "www.a/{wanted}"
}

test "a longer entry gives an address no capital that its phrase lacks" {
  expect annotated(taught(["So, www.a, new model."], "New model"), "WWW.A/NEW-MODEL")
    == "www.a/new[glossary_conflict New]-model"
}

test "a listed ending follows a word of an address that a phrase gives a capital" {
  restorer = taught(["So, www.acme.com, Bill Young, so."], "Young'S")
  expect annotated(restorer, "WWW.ACME.COM/BILL-YOUNG'S") == "www.acme.com/Bill-Young'S"
}

test "a link that needs capitals comes back without them, even if it's listed" {
  link = "https://youtu.be/dQw4w9WgXcQ"
  expect annotated(taught(["So, {link}, so."]), link) == "https://youtu.be/dqw4w9wgxcq"
  expect annotated(taught([""], link), link)
    == "https://youtu.be/dqw4w9wgxcq[glossary_conflict dQw4w9WgXcQ]"
}
