// Letters beyond English, and the ways in which a letter or a mark can be encoded.

import unicode
import ../capitals { Lines, Restorer }
import ./documents { Document, cased, written }
import ./helpers { chars_with, recovers, taught }

test "Cyrillic, Greek and accented words are restored" {
  restorer = taught(["Мы любим город Москва, and Émile saw ο Οδυσσέας on the Straße."])
  expect recovers(restorer, "Город Москва, E\u{301}mile, Οδυσσέας, νέος")
  expect restorer.restore("THE STRASSE, the straße").text == "The Strasse, the Straße"
}

test "Cherokee, which folds to its capitals, comes back in small letters too" {
  restorer = taught(["Dr. ꭰꮒ came. ".repeat(2), "So, Ꮳꮃꭹ, ꭴꮩ. ꭰꮄ"])
  expect recovers(restorer, "So, Ꮳꮃꭹ, Dr. ꭰꮒ, ꭴꮩ. ꭰꮄ")
  expect restorer.restore("SO, ᎦᏬ").marked() == "So, [ꭶꮼ?]"
}

test "Georgian and circled letters come back small, and aren't marked" {
  expect taught(["So we met."]).restore("WE MET ᲗᲑᲘᲚᲘᲡᲘ Ⓜ.").marked() == "We met თბილისი ⓜ."
}

// Each capital that can begin a word, with its small letter.
fn letter_pairs() -> List<(Char, Char)> {
  var pairs = List<(Char, Char)>()
  for code in 0..0x2_0000 {
    small = Char.of(u32(code)) else continue
    capital = unicode.title_char(small)
    if unicode.is_letter(small) and capital != small and unicode.lower_char(capital) == small {
      pairs.push((capital, small))
    }
  }

  pairs
}

test "every alphabet's words are learned, and marked if they're unknown" {
  pairs = letter_pairs()
  expect pairs.size > 1300
  for (capital, small) in pairs {
    sample = "So, {small}{capital}x, {capital}{small}y, Dr. {small}z."
    expect taught([sample]).restore(cased(sample, :upper)).text == sample
    expect Restorer.new().restore("1, {capital}").marked() == "1, [{small}?]"
  }
}

test "every character keeps its identity" {
  var text = ""
  for code in 0..0x2_0000 {
    if Char.of(u32(code)) is some(c) and unicode.upper_char(c) != unicode.lower_char(c) {
      text.add("a {c}{c}. {c}, ")
    }
  }

  expect unicode.equals_no_case(taught([text]).restore(text).text, text)
}

test "case is simple folding" {
  restorer = taught(["So, Straße, İzmir, ırmak, \u{B5}m."])
  expect restorer.restore("SO, STRASSE, STRAẞE").text == "So, Strasse, Straße"
  expect restorer.restore("SO, İZMİR, IRMAK. ırmak").text == "So, İzmİr, irmak. ırmak"
  expect restorer.restore("SO, \u{B5}M").text == "So, \u{3BC}m"
}

test "a sigma that ends no Greek word keeps its form" {
  expect recovers(taught(["It is within 3σ, or kσ."]), "It is within 3σ, or kσ.")
}

test "a last sigma takes its final form after a Greek letter, and after nothing else" {
  greek = Set.of(chars_with("Greek"))
  for c in chars_with("LC") + chars_with("Nd") {
    // The micro sign and the ohm sign are Greek letters by rule 2.
    sigma = if greek.has(unicode.fold_char(c)) { "ς" } else { "σ" }
    for accent in ["", "\u{301}"] {
      expect Restorer.new().restore("so {c}{accent}Σ").text.ends_with(sigma)
    }
  }
}

test "a capital stays on its letter when a ligature or an ß is written out" {
  expect recovers(taught(["So, OﬃceMax, GießenPark, GROßE."]), "So, OfficeMax, GiessenPark, GROSSE")
  restorer = taught(["So, OfficeMax, GiessenPark, GROSSE."])
  expect restorer.restore("so, oﬃcemax, gießenpark, große").text == "So, OﬃceMax, GießenPark, GROßE"
}

// Each small letter that Unicode also writes as several characters, with those characters.
fn spelled_out_letters() -> List<(Text, Text)> {
  var pairs = List<(Text, Text)>()
  for c in chars_with("L") {
    if unicode.fold_char(c) != c or unicode.lower_char(c) != c { continue }
    for long in [unicode.fold_full("{c}"), unicode.nfd("{c}")] {
      if long.char_count() > 1 and unicode.fold_simple(long) == long { pairs.push(("{c}", long)) }
    }
  }

  pairs
}

test "each capital stays on its letter, however the letters before it are encoded" {
  pairs = spelled_out_letters()
  expect pairs.size > 11_000
  for (short, long) in pairs {
    for (seen, given) in [(short, long), (long, short)] {
      wanted = "So, A{given}bC{given}dE"
      expect taught(["So, A{seen}bC{seen}dE."]).restore(wanted).marked() == wanted
    }
  }
}

test "a typesetter's spaces, hyphens and apostrophes count as the plain ones do" {
  expect recovers(taught(["We met Dr. van Dyke."]), "We met Dr.\u{A0}van Dyke.")
  expect recovers(taught(["We met Dr.\u{A0}Okafor."]), "We met Okafor.")
  expect recovers(taught(["It is new, in New York."]), "A New\u{2011}York cab")
  expect recovers(taught(["We met O'Brien."]), "We met O\u{2BC}Brien\u{2BC}s son.")
  expect recovers(Restorer.new(), "Bring these\n•\tA map")
}

table Typesetting   | plain: Str | typeset: Str {
  no_break_space    | " "        | "\u{A0}"
  narrow_space      | " "        | "\u{202F}"
  tab               | " "        | "\t"
  hyphen            | "-"        | "\u{2010}"
  no_break_hyphen   | "-"        | "\u{2011}"
  curly_apostrophe  | "'"        | "’"
  letter_apostrophe | "'"        | "\u{2BC}"
  windows_line_ends | "\n"       | "\r\n"
}

test "how punctuation is encoded has no effect, in the samples or in the input" (
  sample: Document,
  input: Document,
  lines: Lines,
) {
  // These lines put each mark where it matters: in a heading, a bullet, a title and a name.
  extra = "# New York of\nof York-of New\n\nNew York-new\n- Dr. of York-New, O'York's."
  taught_text = "{extra}\n{written(sample)}"
  text = "{extra}\n{written(input)}"
  wanted = taught([taught_text]).restore(text, lines).marked()
  way = each(Typesetting.all)
  bom = each("", "\u{FEFF}")
  expect taught([bom + taught_text.replace(way.plain, way.typeset)]).restore(text, lines).marked()
    == wanted
  expect taught([taught_text]).restore(bom + text.replace(way.plain, way.typeset), lines).marked()
    == bom + wanted.replace(way.plain, way.typeset)
}
