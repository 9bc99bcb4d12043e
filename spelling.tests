test spelling_of {
  "new"        => []
  "York"       => [0]
  "McDonald"   => [0, 2]
  "3M"         => [1]
  "ÉDF"        => [0, 1, 2]
  "E\u{301}DF" => [0, 1, 2]
}

test "a folded word is spelled back as it was written" {
  word = each("new", "York", "iPhone", "NASA", "O'Brien", "E\u{301}DF", "Straße", "Οδυσσέας", "ǅep")
  expect spell(unicode.fold_simple(word), spelling_of(word)) == word
}

test "a capital that would be another letter isn't written" {
  expect spell("ırmak", capitalized) == "ırmak"
  expect spell("ß", capitalized) == "ß"
}

test "only the case changes, whatever the spelling" (word: Text, spelling: Spelling) {
  expect unicode.equals_no_case(spell(unicode.fold_simple(word), spelling), word)
}

test as_opening {
  []        => [0]
  [1]       => [1]
  [0, 1, 2] => [0, 1, 2]
}
