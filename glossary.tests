import ./spelling { spell }

// Each match in `text`, as its entry would write its words.
fn found(entries: Str, text: Str, lines: Lines = :wrapped) -> List<Text> {
  var glossary = Glossary.new()
  glossary.add(entries)
  flat = unicode.fold_simple(text)
  passage = Passage.new(flat, lines)
  glossary.matches(passage).map(one => {
    var written = List<Text>()
    for at, word in passage.words[one.start..one.end] {
      written.push(spell(flat[word.start..word.end], one.listing[at].stem))
    }

    written.join(" ")
  })
}

fn is_found(entry: Str, text: Str) -> Bool { not found(entry, text).is_empty() }

test "each line with a word is an entry, whatever white space is around it" {
  entries = "\u{FEFF}IBM\r\n\n \t\n---\n\u{A0} Bill Young \t\r\n  .NET\u{A0}\n\u{FEFF} C++ "
  expect found(entries, "(IBM)--- BILL YOUNG,.NET,C++") == ["IBM", "Bill Young", "NET", "C"]
}

test "an entry matches whole words, compared as a sample's are" {
  expect is_found("Bill Young", each("BILL YOUNG'S", "bill young’ll", "(BILL YOUNG)"))
  expect not is_found("Bill Young", each("BILL", "BILL YOUNGER", "O'BILL YOUNG", "BILL YOUNG.COM"))
  expect is_found("José O’Straße", "JOSE\u{301} O'STRASSE")
}

test "a word matches just with its own ending, though an entry's last may leave it off" {
  endings: List<Text> = ["", "'s", "'m", "'d", "'ll", "'re", "'ve"]
  apostrophe = each("'", "’", "ʼ")
  for listed in endings {
    for given in endings {
      ending = given.replace("'", apostrophe)
      for cased in [copy listed, listed.upper_ascii()] {
        expect is_found("Jo{cased} Lee", "JO{ending} LEE") == (listed == given)
        expect is_found("Jo{cased}, Lee", "JO{ending}, LEE") == (listed == given)
        expect is_found("Jo Lee{cased}!", "JO LEE{ending}!") == (listed == given or listed == "")
        expect is_found("Macy{cased}", "MACY{ending}") == (listed == given or listed == "")
      }
    }
  }
}

test "a number only matches itself" {
  expect is_found("Route 66", each("ROUTE 66", "ROUTE 66.", "ROUTE-66'S"))
  expect not is_found("Route 66", each("ROUTE 9", "ROUTE 0", "ROUTE 066", "ROUTE 66.5"))
  expect not is_found("0 Day", "1 DAY")
}

test "an entry's neighbors match any neighbors, and nothing else" {
  entry = each("Dr No", "Dr-No", "Dr. No", "Dr & No", "Dr \u{A0}No")
  for gap in [" ", "-", "\u{2011}", "\n", " \r\n\t", ". ", ".\n", " *", " & "] {
    expect is_found(entry, "DR{gap}NO")
  }

  for gap in ["-\n", "- \r\n\t", "\u{2011}\n"] { expect is_found(entry, "DR{gap}NO") }
  for gap in ["- ", " -\n", "--\n", "\n-", "-\n\n", "-\n- ", "-\n# ", "-\n("] {
    expect not is_found(entry, "DR{gap}NO")
  }

  expect not is_found(entry, "# DR-\nNO")
  expect found(entry, "DR-\nNO", :separate) == []

  for gap in [", ", " - ", " (", "/", ": ", "? ", "\n\n", ".\n\n", "\n* ", "\n# "] {
    expect not is_found(entry, "DR{gap}NO")
  }

  expect not is_found(entry, "# DR\nNO")
}

test "a hyphen that ends a line matches an entry's hyphen with or without a space after it" {
  expect found("A-b\na- B", "a-\nb") == ["a B", "A b"]
  expect found("A-b\na- B", "a- b, a-b") == ["a B", "A b"]
  expect found("A-b\na- B-c", "a-\nb-\nc") == ["a B c"]
  expect found("A-b- c\na- B", "a-\nb-\nc") == ["A b c"]
  expect not is_found("A- b", each("a b", "a\nb"))
}

test "an entry that could be a label matches wherever it stands" {
  entry = each("9:30 Club", "3.1 Release", "(a) Team", "b) Team", "[9:30] Club")
  expect is_found(entry, each("", "so ", "so.\n", "so\n") + entry)
  expect not is_found("9:30 Club", "9:30, CLUB")
}

test is_found {
  "St. Louis", "ST. LOUIS"          => true
  "St. Louis", "ST. \r\n  LOUIS"    => true
  "St.\tLouis", "ST.\u{A0}LOUIS"    => true
  "St. Louis", "ST LOUIS"           => false
  "St. Louis", "ST . LOUIS"         => false
  "St. Louis", "ST., LOUIS"         => false
  "St. Louis", "ST.\n \nLOUIS"      => false
  "TCP/IP", "TCP/IP"                => true
  "TCP/IP", "TCP / IP"              => false
  "Yahoo! Mail", "YAHOO! MAIL"      => true
  "Yahoo! Mail", "YAHOO? MAIL"      => false
  "Guns N' Roses", "GUNS N’ ROSES"  => true
  "Macy's, Inc", "MACY’S, INC"      => true
  "Ⓜ Line", "ⓜ LINE"                => true
  ".NET", ".NET"                    => true
  ".NET", "ON (.NET)"               => true
  ".NET", "NET"                     => false
  ".NET", "ON. NET"                 => false
  "C++", "C++, SO"                  => true
  "C++", "C+"                       => false
  "C++", "C ++"                     => false
  "Acme Inc.", "ACME INC.\n\nSO"    => true
  "Acme Inc.", "ACME INC"           => false
  "« Le Monde »", "«\nLE MONDE\n»"  => true
  "« Le Monde »", "«LE MONDE »"     => false
  "« Le Monde »", "«\n\nLE MONDE »" => false
  "« Le Monde »", "« LE MONDE\n\n»" => false
}

test "no match runs from one separate line to the next" {
  entry = each("New York", "St. Louis", "Dr. No", "Yahoo! Mail", "3.1 Release", "« Le", "Monde »")
  expect found(entry, "SO\n{entry}\nSO", :separate).size == 1
  expect found(entry, entry.replace(" ", "\n"), :wrapped).size == 1
  expect found(entry, entry.replace(" ", "\n"), :separate) == []
}

test "a match that lies inside one with more words is ignored" {
  entries = "A\nB\nC\nD\nA B\nB C\nA B C\nC D\nA B C D E"
  expect found(entries, "a b c d, b") == ["A B C", "C D", "B"]
}

test "a longer entry whose punctuation is missing hides nothing" {
  expect found("Acme\nACME Inc.", "acme inc, acme inc.") == ["Acme", "ACME Inc"]
}

test "matches of the same words come in the order that settles a tie" {
  expect found("nET\n.NET\nnet\nNet\nnet", ".net") == ["net", "Net", "NET", "nET"]
}

test "entries of the same words each need their own punctuation" {
  entries = "(Abc\naBc)\n(abC)\n«ABc»\nABC!!!\nAbc!"
  expect found(entries, "(abc)") == ["Abc", "aBc", "abC"]
  expect found(entries, "«abc» «abc!!") == ["ABc", "Abc"]
  expect found(entries, "(abc!!!") == ["Abc", "ABC"]
}
