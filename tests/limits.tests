// The limits that README.md gives, in its order. These answers are wrong, so a change that mends
// one should take it out of both places.

import ./helpers { recovers, taught }

// What comes back after learning `sample` once and `commoner` four times.
fn outvoted(sample: Str, commoner: Str, text: Str) -> Text {
  taught([sample, commoner, commoner, commoner, commoner]).restore(text).marked()
}

fn restored(sample: Str, text: Str, entries: Str = "") -> Text {
  taught([sample], entries).restore(text).marked()
}

test "no sentence begins after a bare number, a footnote, or a label and a mark" {
  restorer = taught(["1) We go.\n2) We go, we do."])
  expect recovers(restorer, "12 we go, [1] we go")
  expect restorer.restore("WE GO.[1] WE GO.").marked() == "We go.[1] we go."
  after_label = "1) {each("\"", "(", "- ")}we go"
  expect restorer.restore(after_label).marked() == after_label
}

test "no sentence begins after some runs of marks, or after a bare CR" {
  expect restored("So we go.", "WE GO (,). WE GO.") == "We go (,). we go."
  expect restored("So we go... we go.", "WE GO...? WE GO.") == "We go...? we go."
  expect restored(`So "why?" we go.`, `"WHY?" "WE GO."`) == `"Why?" "we go."`
  expect restored("So we go.", "WE GO\r\rWE GO") == "We go\r\rwe go"
}

test "a first word gets no capital if it has one further on, or begins with a ligature" {
  expect restored("So d'Artagnan left.", "D'ARTAGNAN LEFT.") == "d'Artagnan left."
  expect restored("So finally.", "ﬁNALLY") == "ﬁnally"
}

test "an entry's last mark can begin a sentence" {
  entry = each("Acme Inc.", "Yahoo!")
  expect restored("So we paid.", "{entry} PAID.", entry) == "{entry} Paid."
}

test "an opening address or a numbered list teaches that a period ends nothing" {
  sample =
    "So we wrote to them. ann@acme.com wrote, and we wrote to them. www.acme.com is the site."
  expect restored(sample, "WE WROTE TO THEM. THE SITE IS.") == "We wrote to them. the site is."
  list = "So we paid the rest in 1999:\n1. the bill\n2. the rest"
  expect restored(list, "WE PAID IN 1999. THE REST") == "We paid in 1999. the rest"
}

test "names after an abbreviation can teach that it ends a sentence" {
  sample = "So we met the U.S. Army and the U.S. Navy, and we paid an army and a navy."
  expect restored(sample, "THE U.S. PAID.") == "The U.S. Paid."
  cases = "So it is Smith vs. Jones, Lee vs. Fox, Ray vs. Day, Ann vs. Bob, and us vs. them."
  expect restored(cases, "IT IS US VS. THEM.") == "It is us vs. Them."
}

test "an opening that isn't recognized counts as running text" {
  before = each("1 ", "So it ends.12 ", "00:00:15.500 ", "It is in ms. ")
  expect outvoted("So the rest is.", "{before}The rest is.", "SO THE REST IS.") == "So The rest is."
  expect recovers(taught(["00:00:15.500 We go.\n".repeat(9), "So, we do."]), "So, We go")
}

test "a heading that ends in Inc. is prose, unless it's set apart" {
  heading = "The New Model at Acme Inc."
  expect recovers(taught(["{heading}\n".repeat(9), "So, new."]), "So, the New Model")
  set_apart = each("# {heading}\n", "{heading}\n---\n")
  expect recovers(taught([set_apart.repeat(9), "So, new."]), "So, the new model")
}

test "a heading with a small word that isn't minor is prose" {
  heading = each("The New Model of van Dyke", "The New Model(s)", "a. The New Model")
  expect recovers(taught(["{heading}\n".repeat(9), "So, new."]), "So, the New Model")
}

test "capitals on a line with a small letter, and the words of an address, count as running text" {
  passage = "NOTE: THE GOODS ARE SOLD. See below."
  expect outvoted("So the goods are sold.", passage, "THE GOODS ARE SOLD.") == "The GOODS ARE SOLD."
  expect outvoted("So we left IBM.", "So we met at www.acme.com/ibm.", "WE MET IBM.")
    == "We met ibm."
}

test "a phrase is lost before I, or at a plural possessive" {
  expect restored("So in May I paid, and we may go.", "WE PAID IN MAY.") == "We paid in may."
  expect restored("So the Teachers' Union is a union.", "THE TEACHERS' UNION")
    == "The Teachers' union"
}

test "stars or underscores after a title break a phrase or an entry" {
  mark = each("**", "_")
  text = "WE MET DR. {mark}VAN DYKE{mark}."
  expect restored("So we met Dr. van Dyke in the van.", text) == "We met Dr. {mark}Van Dyke{mark}."
  expect restored("So we met Dr. Lee in the van on the dyke.", text, "Dr. van Dyke")
    == "We met [Dr?]. {mark}Van dyke{mark}."
}

test "an entry's straight quotes don't match curly ones" {
  expect restored("So toys, R, us.", "SO TOYS ‘R’ US", "Toys 'R' Us") == "So toys ‘R’ us"
}

test "a title needs its period, and a street's Dr. is taken for one" {
  expect restored("So Mr Fox has a brown gate.", "MR BROWN") == "Mr brown"
  expect recovers(taught(["It is on Oak Dr. west of town."]), "Ask Dr. west")
}

test "a label comes back small" {
  expect recovers(taught(["(A) We go.\n(B) We go, we do."]), "(a) We go")
}

test "an 's after a period or stars is taken for a word" {
  sample = "So we sold size S in the U.S. at a rate."
  expect restored(sample, "THE U.S.'S RATE") == "The U.S.'S rate"
  expect restored(sample, "**ACME**'S RATE", "Acme") == "**Acme**'S rate"
}

test "an everyday phrase gives an address capitals" {
  expect restored("So we use HTTPS in June.", "WE USE HTTPS://ACME.COM/IN-JUNE")
    == "We use HTTPS://[acme.com?]/in-June"
}

test "a dash doesn't end an address, and two hyphens part one" {
  expect restored("So, www.acme.com, Ann.", "WWW.ACME.COM—ANN") == "www.acme.com—ann"
  expect restored("", "ANN@XN--BCHER-KVA.COM") == "[Ann@xn?]--[bcher?]-[kva.com?]"
}
