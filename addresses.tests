import random

// The words of `text` that are in an address.
fn inside(text: Str) -> Text {
  found = words.split(text).filter(word => word.is_in_address)
  found.map(word => text[word.start..word.end]).join(" ")
}

test inside {
  ""                                 => ""
  "see https://acme.com/June?to=Ann" => "https acme.com June to Ann"
  "file:///home/ann is it"           => "file home ann"
  "git+ssh://acme"                   => "ssh acme"
  "so http://"                       => "http"
  "://acme.com/a"                    => ""
  "http ://acme.com"                 => ""
  "http:/acme.com"                   => ""
  "a/WWW.Acme.com/b. So"             => "WWW.Acme.com b"
  "www.a,b,www.c/d"                  => "www.a www.c d"
  "www. Acme, www/a, awww.a, www2.a" => ""
  "so ann@acme.com/a"                => "ann@acme.com"
  "a-b+c@d-e.f-g so"                 => "a b c@d e.f g"
  "a--b@c.d++e"                      => "b@c.d"
  "a -b@c.d- e"                      => "b@c.d"
  "-a@b.c-"                          => "a@b.c"
  "a\u{2010}b@c\u{2011}d.e"          => "a b@c d.e"
  "ann's-team@acme.com's"            => "ann team@acme.com"
  "root@10.0.0.1, a@b-1.5"           => "root@10.0.0.1 a@b 1.5"
  "a@b-c@d.e, f@g.h-i@j"             => "a@b c@d.e f@g.h i@j"
  "é@ω.я"                            => "é@ω.я"
  "Amazon.com, Folding@home. So"     => ""
  "a.b@c, d.e-f@g, h@i-.j, k@l/m.n"  => ""
  "@acme.com, ann @acme.com"         => ""
}

test "a web address ends at white space and at seven marks, and at no other" {
  for code in 0..128 {
    mark = Char(u8(code))
    is_end = " \t\n\u{B}\u{C}\r,;|\")]>".chars.any(c => c == mark)
    expect inside("www.a/{mark}/z").ends_with("z") == not is_end
  }

  expect inside("www.a{each("\u{A0}", "\u{2028}", "\u{3000}")}z") == "www.a"
}

// Whether the byte at `at` is in a web address, by the words of README.md. `text` is ASCII.
fn is_in_link(text: Str, found: [Word], at: Size) -> Bool {
  found.any(word => {
    (text[word.end..].starts_with("://") or text[word.start..word.end].starts_with("www."))
      and word.start <= at
      and text[word.start..at].find_in(ascii_set(" \n,;|\")]>")) is none
  })
}

// The same for an email address. This tries every run of words around that byte.
fn is_in_email(text: Str, found: [Word], at: Size) -> Bool {
  for first, start in found {
    for last in first..found.size {
      if last > first and text[found[last - 1].end..found[last].start] is not "-" | "+" { break }
      run = text[start.start..found[last].end]
      if start.start <= at < found[last].end and run.cut('@').1?.has('.') == true { return true }
    }
  }

  false
}

const parts: List<Text> = ["a", "7", "www", "www.a", "a@b", "a@b", "a.b", "7.5"]

const marks: List<Text> = [
  "-", "-", "-", "+", "+", "://", "/", "/", ".", "@", "--", " ", "\n", ",", ")", "(", "-.", ":",
  "?",
]

test "addresses have the same words as a slow search finds" (seed: u64) {
  var rng = random.new(seed), text = ""
  for _ in 0..40 {
    text.add(parts[rng.below(parts.size)] + marks[rng.below(marks.size)])
  }

  found = words.split(text)
  for word in found {
    expect word.is_in_address
      == (is_in_link(text, found, word.start) or is_in_email(text, found, word.start))
  }
}
