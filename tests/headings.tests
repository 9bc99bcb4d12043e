// Which of a sample's lines are headings, and what they teach.

import random
import ./helpers { recovers, taught }

test "headings never outvote running text" {
  heading = each("The Annual Report\n", "THE ANNUAL REPORT\n", "# our Annual REPORT is out.\n")
  restorer = taught([heading.repeat(100), "We read the annual report."])
  expect recovers(restorer, "See the annual report.")
}

test "a word that's only in headings keeps just the capitals that a heading doesn't explain" {
  expect recovers(taught(["Working With NASA\n\nANNUAL REPORT"]), "An annual report, with NASA")
}

test "tildes underline a heading, and a plus sign is a bullet" {
  restorer = taught(List.filled(4, "The New Model is out.\n~~~~") + ["So we like the new model."])
  expect restorer.restore("WE LIKE THE NEW MODEL\n+ WE LIKE").marked()
    == "We like the new model\n+ We like"
}

test "a byte order mark doesn't hide a heading" {
  expect recovers(taught(["\u{FEFF}# Our Annual Report is out"]), "See the annual report.")
}

test "a heading may have a long preposition in lowercase" {
  headings = "What Happens during the Annual Review\n\n".repeat(9)
  expect recovers(taught([headings, "We read the annual review."]), "See the annual review.")
}

// Publishers' styles leave any of English's common prepositions in lowercase.
const prepositions = """
  aboard about above across after against along alongside amid among around as at atop before behind
  below beneath beside besides between beyond by concerning despite down during except for from in
  inside into like near of off on onto opposite out outside over past per regarding since through
  throughout till to toward towards under underneath unlike until up upon versus via with within
  without
  """

test "no preposition turns a heading into running text, or running text into a heading" {
  for word in prepositions.words() {
    restorer = taught(["Life {word} the New Moon\n\n".repeat(9), "So, new, {word} Mars\n"])
    expect restorer.restore("so, the new moon, mars").text == "So, the new moon, Mars"
  }
}

test "a heading may have a small if or v, or an address after a minor word" {
  heading = each(
    "How to Pay Your Bill at www.acme.com",
    "How to Pay Your Bill at https://acme.com/pay/now",
    "What to Do if You Pay Your Bill",
    "How to Pay Your Bill Under Roe v. Wade",
  )

  restorer = taught(["So you can pay your bill at the bank.", heading, heading, heading, heading])
  expect restorer.restore("YOU PAY YOUR BILL.").marked() == "You pay your bill."
}

test "an address that follows no minor word makes its line prose" {
  restorer = taught(["Ann Lee <ann@acme.com>", "So we met."])
  expect restorer.restore("WE MET LEE.").marked() == "We met Lee."
}

// What may come next on a line. A minor word may have a capital, and is still one.
table Item   | text: Str                            | is_minor: Bool | is_address: Bool | suits_title: Bool {
  name       | "Wade"                               | false          | false            | true
  at         | "at"                                 | true           | false            | true
  capital_at | "At"                                 | true           | false            | true
  condition  | "if"                                 | true           | false            | true
  versus     | "v"                                  | true           | false            | true
  particle   | "van"                                | false          | false            | false
  domain     | "acme.com"                           | false          | false            | false
  site       | "www.acme.com"                       | false          | true             | false
  link       | "https://acme.com/pay/now?id=x&y#to" | false          | true             | false
  email      | "ann-lee+news@big-bank.com"          | false          | true             | false
}

test "a heading's only small words are minor ones, and an address just after one" (seed: u64) {
  gaps: List<Text> = [" ", " ", " ", " ", " \t\u{A0}", ", ", ". ", " <", " *", ";"]
  var rng = random.new(seed), line = "The New Moon", previous = Item.name, is_heading = true
  for _ in 0..1 + rng.below(4) {
    item = Item.all[rng.below(Item.all.size)]
    gap = gaps[rng.below(gaps.size)]
    is_introduced = item.is_address and previous.is_minor and gap.chars.all(c => c.is_space())
    is_heading = is_heading and (item.suits_title or is_introduced)
    line.add(gap + item.text)
    previous = item
  }

  restorer = taught(["{line}\n".repeat(9), "So, new."])
  wanted = if is_heading { "So, new moon" } else { "So, New Moon" }
  expect restorer.restore("so, new moon").text == wanted
}

test "a heading may end in a dotted abbreviation" {
  heading = "Sales of the New Model in the U.S."
  restorer = taught([heading, heading, heading, heading, "We like the new model."])
  expect restorer.restore("WE LIKE THE NEW MODEL.").marked() == "We like the new model."
}

test "a line in title case is prose just if its last period is no dotted abbreviation's" {
  (last, is_dotted) = each(
    ("U.S", true),
    ("U.S.A", true),
    ("Ph.D", true),
    ("É.U", true),
    ("U.S's", false),
    ("Inc", false),
    ("Example.com", false),
    ("3.1", false),
  )

  (rest_of_line, has_later_period) =
    each((".", false), (".)", false), (".”\r", false), (".?", false), (".).", true), ("...", true))
  restorer = taught(["The New Moon in {last}{rest_of_line}\n".repeat(9), "So, new."])
  wanted = if is_dotted and not has_later_period { "So, new moon" } else { "So, New Moon" }
  expect restorer.restore("so, new moon").text == wanted
}
