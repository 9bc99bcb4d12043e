fn keys(text: Str) -> List<Text> { split(text).map(word => word.key) }

test keys {
  ""                        => []
  " ... "                   => []
  "The well-known DOG."     => ["the", "well", "known", "dog"]
  "AT&T, ann@example.com"   => ["at&t", "ann@example.com"]
  "'O’Brien' doesn't"       => ["o'brien", "doesn't"]
  "Alice's cat, I’M sure"   => ["alice", "cat", "i", "sure"]
  "3.5 or 12 on the 3rd"    => ["0", "or", "0", "on", "the", "3rd"]
  "Jose\u{301} JOSÉ Straße" => ["josé", "josé", "strasse"]
}

fn last_gap(text: Str) -> Gap? { split(text).last()?.gap }

test last_gap {
  "one"              => :opening
  "one two"          => :space
  "one's two"        => :space
  "one\r\ntwo"       => :space
  "one *two*"        => :space
  "one, two"         => :pause
  "one (two"         => :aside
  "one - two"        => :aside
  "one .two"         => :aside
  "one\n#two"        => :aside
  "Dr. Two"          => :title
  "one. two"         => :stop(:period)
  "one.\" two"       => :stop(:period)
  "example.com. two" => :stop(:period)
  "e.g. two"         => :stop(:abbreviation)
  "etc., two"        => :aside
  "one?” two"        => :stop(:quoted_outcry)
  "one... two"       => :stop(:ellipsis)
  "one: two"         => :stop(:colon)
  "one, \"two"       => :stop(:quotation)
  "one,\" two"       => :aside
  "one\", \"two"     => :aside
  "one?two"          => :aside
  "one! \"two"       => :opening
  "one? two"         => :opening
  "one\r\n\r\ntwo"   => :opening
  "one\n  - two"     => :opening
  "one\n## two"      => :opening
  "# one\ntwo"       => :opening
}

test "words come in order, and their case doesn't change how they're split" (text: Text) {
  words = split(text)
  for at, word in words {
    expect word.start < word.end <= text.size
    if at > 0 { expect words[at - 1].end < word.start }
  }

  flat_words = split(unicode.fold_simple(text))
  expect flat_words.map(word => word.gap) == words.map(word => word.gap)
  expect flat_words.map(word => word.is_in_address) == words.map(word => word.is_in_address)
}
