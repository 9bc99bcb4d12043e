// Lemmas that let a proof follow Unicode's case folding through a text that's built piece by piece.

import unicode { folded }
import unicode/forms { apply_mapping }

pub proof fn folds_piecewise(left: [u8], right: [u8]) {
  require is_utf8(left), is_utf8(right)
  claim folded(left + right) == folded(left) + folded(right)

  utf8_chars_join(left, right)
  maps_piecewise(utf8_chars(left), utf8_chars(right))
}

proof fn maps_piecewise(left: [Int], right: [Int]) {
  claim apply_mapping(:fold, left + right)
    == apply_mapping(:fold, left) + apply_mapping(:fold, right)
}

pub proof fn folds_one(c: Char) { claim folded("{c}") == "{unicode.fold_char(c)}".bytes }
