// How a glossary's entries spell and mark words, through the public interface.

import ./helpers { annotated, taught }

test "names are spelled as listed, and their words keep their habits elsewhere" {
  restorer = taught(["We paid the bill to a young man."], "Bill Young\nIBM\nBank of the West")
  expect annotated(restorer, "WE PAID BILL YOUNG'S BILL TO IBM.")
    == "We paid Bill Young's bill to IBM."
  expect annotated(restorer, "THE BANK OF THE\nWEST PAID THE WEST.")
    == "The Bank of the\nWest paid the west[unknown_word West]."
}

test "a longer entry outranks a known phrase, but not across separate lines" {
  restorer = taught(List.filled(5, "We like the new model."), "New Model")
  expect annotated(restorer, "WE LIKE THE NEW MODEL.") == "We like the New Model."
  expect annotated(restorer, "THE NEW\nMODEL", :separate) == "The new\nModel"
}

test "a longer entry gets a sentence's capital but no title's, and a one-word entry gets both" {
  restorer = taught(["We met Mr. Fox and Mr. Ray."], "van Dyke\nbrown\nMr")
  expect annotated(restorer, "VAN DYKE MET MR. VAN DYKE AND MR. BROWN.")
    == "Van Dyke met Mr. van Dyke and Mr. Brown."
}

test "an entry may have punctuation and numbers" {
  restorer = taught(["We met on the net, and we paid."], "Acme Inc. of St. Louis\n.NET\nRoute 66")
  text = "WE MET ACME INC. OF ST. LOUIS ON ROUTE 66, ON .NET, ON NET AND ON ROUTE 9."
  expect annotated(restorer, text)
    == "We met Acme Inc. of St. Louis on Route 66, on .NET, on net and on route[unknown_word Route] 9."
}

test "a longer entry's later words get no capital and no doubt from their place" {
  entry = each("Yahoo! mail", "Dr. no", "Re: mail", "So, \"mail\"", "U.S. mail", "3.1 mail")
  expect annotated(taught([], entry), entry) == entry
}

test "an entry's own capitals stay as they are at an opening" {
  entry = each("iPhone", "eBay Motors")
  expect annotated(taught([], entry), "{entry}. {entry}") == "{entry}. {entry}"
}

test "a one-word entry replaces any habit, and the doubts that came with it" {
  sample = each("So, tenant, tenant.", "So, tenant, TENANT.", "TENANT ran, so.", "So, Jo Tenant.")
  entry = each("Tenant", "tenant")
  expect annotated(taught([sample], entry), "SO, TENANT") == "So, {entry}"
}

test "a longer entry spells a label, and a one-word entry doesn't" {
  restorer = taught(["(1) we go, so."], "I\nExhibit (B)\n(c) Acme\n(D) Team")
  text = "(i) we go, I go, Exhibit\n(B) we go.\n\n(c) Acme.\n\n(D) Team"
  expect annotated(restorer, text) == text
}

test "a matched word is still marked for an unclear opening" {
  restorer = taught(["So, so, Van."], "van\nde Vries\nIBM")
  expect annotated(restorer, "SO: VAN: DE VRIES: IBM")
    == "So: van[unclear_opening Van]: de[unclear_opening De] Vries: IBM"
}

test "a known phrase outranks a one-word entry with a mark, which a longer entry answers" {
  var restorer = taught(List.filled(2, "So we may go in June."), "May")
  expect annotated(restorer, "WE MAY GO IN MAY.") == "We may[glossary_conflict May] go in May."
  restorer.add_glossary("we may")
  expect annotated(restorer, "WE MAY GO IN MAY.") == "We may go in May."
}

test "of two overlapping entries the earlier decides, and a word that they dispute is marked" {
  restorer = taught([], "the\nVincent van Gogh\nVan Gogh Museum\nGOGH")
  expect annotated(restorer, "THE VINCENT VAN GOGH MUSEUM")
    == "The Vincent van[glossary_conflict Van] Gogh Museum"
}

test "of two overlapping entries, one with more words comes before an earlier one" {
  expect annotated(taught([], "Vincent van\nVan Gogh Museum"), "VINCENT VAN GOGH MUSEUM")
    == "Vincent Van[glossary_conflict van] Gogh Museum"
}

test "two spellings of a word tie, however often each is listed" {
  restorer = taught([], "Bill\nthe\n\n  bill\nBill")
  expect annotated(restorer, "THE BILL") == "The bill[glossary_conflict Bill]"
}

test "a tie between longer entries goes to one of them as a whole" {
  expect annotated(taught([], "so\nRed cross\nred Cross"), "SO RED CROSS")
    == "So red[glossary_conflict Red] Cross[glossary_conflict cross]"
}

test "entries that would write a word alike in its place raise no doubt" {
  restorer = taught(["(1) we go, Dr, so."], "Bill\nbill\nI\ni")
  text = "Bill, Dr. Bill. Bill\n(i) we go"
  expect annotated(restorer, text) == text
}

test "an overruled entry is offered as it would have been written there" {
  expect annotated(taught([], "Acme Inc. of\nof Ohio"), "ACME INC. OF OHIO")
    == "Acme Inc. of[glossary_conflict Of] Ohio"
  expect annotated(taught(["So, IT works."], "it"), "IT WORKS") == "IT[glossary_conflict It] works"
}

test "a conflict outranks an unclear opening, whose spelling is still offered" {
  expect annotated(taught([], "so\nit\nIT"), "SO: IT") == "So: it[glossary_conflict IT It]"
}

test "a matched word loses the doubts of its phrases, and its neighbor keeps its own" {
  sample = "So, in May, in may, In May, In may."
  expect annotated(taught([sample], ""), "SO, IN MAY")
    == "So, in[mixed_usage In] may[mixed_usage May]"
  expect annotated(taught([sample], "may"), "SO, IN MAY") == "So, in[mixed_usage In] may"
}

test "a phrase that ties a word to a title only overrules an entry that wants other capitals" {
  restorer = taught(["So, Dr. van, Dr. Brown, Dr. de, Dr. LI."], "van\nbrown\nDe\nli")
  expect annotated(restorer, "DR. VAN, DR. BROWN, DR. DE, DR. LI")
    == "Dr. van, Dr. Brown, Dr. de[glossary_conflict De], Dr. LI[glossary_conflict li]"
}

test "a phrase that spells a label only overrules an entry that wants other capitals" {
  sample = "So, vitamin C, so. ".repeat(2)
  expect annotated(taught([sample], "C"), "VITAMIN\nC) ") == "Vitamin\nC) "
  expect annotated(taught([sample], "c"), "VITAMIN\nC) ") == "Vitamin\nC[glossary_conflict c]) "
}

test "an opening title's capital doesn't overrule an entry, once running text has the title" {
  samples: List<Text> = ["PROF. de Vries came.", "We met Prof. Smit."]
  expect annotated(taught(samples, "Prof"), "WE MET, PROF. DE VRIES") == "We met, Prof. de Vries"
}

test "an entry matches where a line wraps at its hyphen" {
  restorer = taught(["So we drank coca tea and a cola."], "Coca-Cola\nPre- and Post-War")
  expect annotated(restorer, "WE DRANK A COCA-\nCOLA.") == "We drank a Coca-\nCola."
  expect annotated(restorer, "WE DRANK A COCA-\nCOLA.", :separate) == "We drank a coca-\nCola."
  expect annotated(restorer, "WE DRANK PRE-\nAND POST-WAR TEA.")
    == "We drank Pre-\nand Post-War tea."
}

test "a wrapped hyphen carries no entry across a blank line, or on to a separate line" {
  restorer = taught(["So we drank pre, post and war tea."], "Pre- and Post-War")
  expect annotated(restorer, "WE DRANK PRE-\n\nAND POST-WAR TEA.")
    == "We drank pre-\n\nAnd post-war tea."
  expect annotated(restorer, "WE DRANK PRE-\nAND POST-WAR TEA.", :separate)
    == "We drank pre-\nAnd post-war tea."
}

test "an entry's ending has to be in the text, and comes back as listed" {
  restorer = taught(["So we ate at noon, and chili is hot."], "Chili's\nMOODY'S")
  expect annotated(restorer, "WE ATE CHILI AT CHILI'S AND MOODY’S.")
    == "We ate chili at Chili's and MOODY’S."
}

test "only an entry's last word matches with an ending that it doesn't list" {
  restorer = taught(["So the bill is young."], "Bill Young")
  expect annotated(restorer, "THE BILL'S YOUNG. IS BILL YOUNG'S?")
    == "The bill's young. Is Bill Young's?"
}

test "between entries that differ only in an ending, lowercase wins and the word is marked" {
  entries = each("MOODY'S\nMOODY's", "MOODY’s\nMOODY'S", "MOODY'S\nMOODY")
  expect annotated(taught([], entries), "MOODY’S") == "MOODY’s[glossary_conflict MOODY’S]"
}

test "an overruled entry is offered with its ending" {
  expect annotated(taught(["So moody, so moody."], "MOODY'S"), "SO MOODY'S")
    == "So moody's[glossary_conflict MOODY'S]"
  expect annotated(taught(["So, www.a."], "moody'S"), "WWW.A/MOODY'S")
    == "www.a/moody's[glossary_conflict moody'S]"
}

test "a listed ending follows its word through an opening, a title or a phrase that agrees" {
  expect annotated(taught(["So, Dr, so."], "joe'LL"), "JOE'LL, DR. JOE'LL: JOE'LL")
    == "Joe'LL, Dr. Joe'LL: joe'LL[unclear_opening Joe'LL]"
  expect annotated(taught(["So MOODY, so MOODY."], "MOODY'S"), "SO MOODY'S") == "So MOODY'S"
}

test "a mark leaves out an ending that's small in every spelling" {
  expect annotated(taught([], "so\nChili's\nchili's"), "SO CHILI'S")
    == "So chili[glossary_conflict Chili]'s"
}

test "a sample's ending still teaches nothing" {
  restorer = taught(["So, MOODY'S, so, Bill's Young, so, bill, young."], "")
  expect annotated(restorer, "SO, MOODY, MOODY'S, BILL YOUNG") == "So, MOODY, MOODY's, Bill Young"
}
