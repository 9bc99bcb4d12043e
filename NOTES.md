# Notes

## Rules that must always hold
1. I get my own text back. Only the case of its letters changes.
2. The case that my text arrived in makes no difference to the result, or to what is marked.
3. Apart from README.md's limits, a phrase that my samples know is spelled their way, whatever its
   words do elsewhere, and also when it has a title in it or is in an address. Only an entry of two
   or more words outranks it.
4. The order in which I supply my samples, glossaries and entries makes no difference.
5. Apart from README.md's limits, a word's capitals in a heading or at the start of a sentence, also
   after a label, never outvote how it's written in running text, however many there are.
6. A word that my samples don't have is marked, unless an entry matches it or it has no letter with
   case.
7. An entry that matches is never overruled silently. The word is written as its entry would have it
   there, or is marked with that spelling as an alternative.
8. A word that no entry matches comes back as it would with no glossary, with the same doubt.
9. An address, as README.md defines one, never gets a capital from its place in a sentence.
10. A word outside an address comes back as it would if no address were recognized in the text
    that's restored, with the same doubt.

## Other rules
README.md's limits are exceptions to these too.

Words
- An apostrophe, period, `&`, `@` or `_` between letters or digits is part of a word. An emoji is
  punctuation, apart from a digit's keycap.
- The endings are 's, 'm, 'd, 'll, 're and 've, directly after a word. They're left off a word of a
  sample or a phrase.
- Two words are neighbors across white space, "&", stars and underscores, or across a lone hyphen,
  or across a title's period with only white space after it.
- So are two words where a hyphen directly follows the first and ends its line, whatever spaces are
  around the break. A blank line, a bullet, a `#` heading and separate lines always part two words.
- Words are looked up without regard to how an accent or an apostrophe is encoded, or to ß and ss,
  or to ligatures.
- In the samples, all numbers count as one word, so "May 5" teaches "May 12".
- Lines end in LF or CR LF. Any other white space is a space, Unicode's two hyphens are hyphens, and
  a byte order mark is ignored.

Samples
- Capitals are discounted at the start of a sentence or of any line, and after any punctuation but a
  comma, a semicolon, a slash or what leaves two words neighbors.
- They're also discounted after a label, or a dotted number that opens a line, whatever the line
  before ends with, but not after "3.1," or "3.1-".
- A heading is a line that begins with `#` and a space, is underlined, or is in title case with no
  final period but a dotted abbreviation's. So a bare list of names teaches little, and so does
  "Visit the U.S.".
- Title case allows small minor words, such as "the", "of", "or", "if" and "v". It also allows an
  address after one, with only spaces between, as in "Pay At www.acme.com", unless that minor word
  is in an address itself. So "Ann Lee <ann@acme.com>" is no heading.
- A line with no lowercase letter teaches nothing.
- A phrase is only known if none of its words was discounted, apart from a title and the word after
  it. A name that only ever opened a sentence leaves its first word in lowercase, and marked.

Choices
- A phrase gives way to a longer one that contains it. Among overlapping ones a name (two or more
  words with capitals) wins, then the longer, the commoner and the earlier.
- A tie between spellings or entries goes to lowercase, and then to the one whose capitals come
  first.
- A spelling is doubtful unless it's at least four times as common as each rival. A word's spellings
  inside names are only rivals of its habit if one of them is commoner than the habit.
- A doubt is dropped if every alternative would look the same, unless the word is unknown. A word
  with no letter that has case is never marked. Georgian, whose words never begin with a capital,
  counts as having none.
- A doubt leaves out its word's ending, as in `[zed?]'s`, unless that has a capital in the text or
  in an alternative.

Sentences
- A sentence begins after a blank line, a bullet, a `#` heading, or a `?` or `!` that follows no
  ellipsis and closes no quotation or bracket. Such a mark needs a space after it, and a later
  comma, semicolon, period or `=` takes over from it, as in `"Why?", she said`.
- Unless the samples show otherwise, one also begins in `said, "…`, and after a period with no comma
  or semicolon among the marks around it. None begins after a colon, an ellipsis, `?"` or a dotted
  abbreviation such as "e.g.".
- A capital after those four only shows otherwise if the same sample has that word small.
- A word that opens a paragraph or a separate line opens a sentence, even after a title.
- Armenian's full stop is a period, and a semicolon between Greek words is a question mark, unless
  it follows a single letter.
- Headings in the input are restored as sentences, and "iPhone" keeps its spelling at an opening.

Labels and dotted numbers
- A time has two or three parts, and each after the first has two digits. A Roman numeral is well
  formed, so "(vix)" is no label. A line's end is not the space that a label needs.
- A dotted number in the middle of a wrapped sentence begins none, and what follows it isn't
  counted.
- For a capital after either to count, its word may be small in a heading or an address, but not
  just as a label.
- Stars and underscores before the next word change nothing, as in "1) **We pay**".
- In a sample, "Am" after a time is a word that may open a sentence, and not AM.
- In a sample, a label's letters count toward no habit and no phrase, so "i)" never outvotes "I" or
  "and I". Nor do they show whether a sentence began before them. Small ones don't keep their line
  from being a heading, or from being all capitals.
- A word that's only seen as a label is known as one, and is marked as unknown anywhere else. An
  unknown label is marked too.
- A label that begins a longer entry gets no sentence's capital, as in "(c) Acme".

Titles
- Outside headings, a title and the word after it are a phrase, and that word's spellings count
  alike. That holds even if the title's capital is discounted, if it follows another capital as in
  "Prof. Dr. van Dyke", or if a line ends between the two. A title's discounted capital only spells
  the title itself if running text never has that title.
- Such a phrase is ranked with the word's others, and can give "Dr. Or" its capital. The title then
  adds none to the winner or to a doubt's alternatives.
- In a sample, a lowercase "ms" after a number is a unit. It begins no phrase, and its period ends a
  sentence. So does the period of "the Dr's.", in any text.

Glossaries
- The space after a time or a dotted number that opens a line does for an entry's space, so "9:30
  Club" matches there.
- Between two words that aren't neighbors, the text may have no more punctuation than the entry. At
  an entry's ends it may. Any run of white space is one space, and so a hyphen that ends a line
  matches "Pre- and" as well as "Coca-Cola". It makes no difference whether an apostrophe is ', ’ or
  ʼ.
- A tie between entries of the very same words goes to one entry as a whole, by its first word that
  differs, or else by its first ending that does. Their punctuation plays no part, so "net" beats
  ".NET" where both match.
- If several entries have a word as it comes back, the one that would win among them spells its
  ending. A last word with no ending wants the text's small, so "MOODY" and "MOODY'S" together give
  "MOODY's", marked.
- Where a known phrase ties a word to a title, a one-word entry is content with or without the
  title's capital. So neither "Mr. Brown" for the entry "brown" nor "Dr. van" for "van" is marked.
  The same goes for a label that a known phrase spells.

Addresses
- An ending such as 's doesn't part an address, so "ann's-team@acme.com" is one.
- A word of an address that stays small has a small ending too, and an entry's capitals for that are
  only offered.
- An unknown word of an address has its capitalized form as an alternative, wherever it stands.
