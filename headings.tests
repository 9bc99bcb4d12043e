import ./words

fn first_style(sample: Str) -> Style {
  first_line = sample.cut('\n').0
  style_of(sample, words.split(first_line))
}

test first_style {
  "The Rise of the New Car"          => :heading
  "2. A Follow-up on the 3rd Day?"   => :heading
  "## What the Board said."          => :heading
  "What the Board said\r\n====\r\n"  => :heading
  "THE RISE OF THE CAR."             => :all_capitals
  "At www.acme.com You Pay"          => :heading
  "(a) Pay at ann@acme.com"          => :heading
  "Pay at ann@acme.com/now"          => :prose
  "Pay at www.a,www.b"               => :prose
  "Pay at's www.acme.com"            => :prose
  "Pay at www.acme.com."             => :prose
  "if You Pay"                       => :prose
  "We love New York"                 => :prose
  "Visit New York."                  => :prose
  "of the United States of\nAmerica" => :prose
  "#1 is the Board\n- and more"      => :prose
}
