import system { FakeStdout }

test "the demo restores its note, and lists the doubts" {
  var stdout = FakeStdout.new()
  with Console = edit stdout { main() }
  expect stdout.out.utf8_lossy() == """
    Alice's new iPhone [is?] at the [Bank?] of America in New York.
    I may see Dr. Okafor in [May?], in [brooklyn?] [or?] [hoboken?].
    - is: unknown_word, could be Is
    - Bank: mixed_usage, could be bank
    - May: rare_phrase, could be may
    - brooklyn: weak_evidence, could be Brooklyn
    - or: unknown_word, could be Or
    - hoboken: unknown_word, could be Hoboken

    """
}
