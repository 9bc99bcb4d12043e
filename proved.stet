// The rules that compare two calls.

import unicode
import ./capitals { Lines, Restorer }

// Two texts that differ only in case get the same text back, with the same doubts.
pub proof fn input_case_has_no_effect(restorer: Restorer, one: Str, other: Str, lines: Lines) {
  require unicode.equals_no_case(one, other)
  claim if restorer.restore(one, lines) returns first
      and restorer.restore(other, lines) returns second {
    first == second
  }
}
