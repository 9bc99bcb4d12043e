// The words of `text` that are in an address.
fn inside(text: Str) -> Text {
  found = words.split(text).filter(word => word.is_in_address)
  found.map(word => text[word.start..word.end]).join(" ")
}

test inside {
  ""                                 => ""
  "see https://acme.com/June?to=Ann" => "https acme.com June to Ann"
  "file:///home/ann is it"           => "file home ann"
  "git+ssh://acme"                   => "ssh acme"
  "so http://"                       => "http"
  "://acme.com/a"                    => ""
  "http ://acme.com"                 => ""
  "http:/acme.com"                   => ""
  "a/WWW.Acme.com/b. So"             => "WWW.Acme.com b"
  "www.a,b,www.c/d"                  => "www.a www.c d"
  "www. Acme, www/a, awww.a, www2.a" => ""
  "so ann@acme.com/a"                => "ann@acme.com"
  "a-b+c@d-e.f-g so"                 => "a b c@d e.f g"
  "a--b@c.d++e"                      => "b@c.d"
  "a -b@c.d- e"                      => "b@c.d"
  "-a@b.c-"                          => "a@b.c"
  "a\u{2010}b@c\u{2011}d.e"          => "a b@c d.e"
  "ann's-team@acme.com's"            => "ann team@acme.com"
  "root@10.0.0.1, a@b-1.5"           => "root@10.0.0.1 a@b 1.5"
  "a@b-c@d.e, f@g.h-i@j"             => "a@b c@d.e f@g.h i@j"
  "é@ω.я"                            => "é@ω.я"
  "Amazon.com, Folding@home. So"     => ""
  "a.b@c, d.e-f@g, h@i-.j, k@l/m.n"  => ""
  "@acme.com, ann @acme.com"         => ""
}

test "a web address ends at white space and at seven marks, and at no other" {
  for code in 0..128 {
    mark = Char(u8(code))
    is_end = " \t\n\u{B}\u{C}\r,;|\")]>".chars.any(c => c == mark)
    expect inside("www.a/{mark}/z").ends_with("z") == not is_end
  }

  expect inside("www.a{each("\u{A0}", "\u{2028}", "\u{3000}")}z") == "www.a"
}
