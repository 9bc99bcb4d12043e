# Notes

## Rules that must always hold
1. I get my own text back. Only the case of its letters changes.
2. The case that my text arrived in makes no difference to the result, or to what is marked.
3. A phrase that my samples know is spelled their way, whatever its words do elsewhere, and also
   when it has a title in it or is in an address. Only an entry of two or more words outranks it.
4. The order in which I supply my samples, glossaries and entries makes no difference.
5. However often a word has capitals in a heading or at the start of a sentence, also after a label,
   that never outvotes how it's written in running text.
6. A guess is never passed off as knowledge: a word that my samples don't have is marked, unless an
   entry matches it.
7. My glossary is never overruled silently. A matched word is written as its entry would have it
   there, or is marked with that spelling as an alternative.
8. A word that no entry matches comes back as it would with no glossary, with the same doubt.
9. An address never gets a capital from its place in a sentence.
10. A word outside an address comes back as it would if no address were recognized in the text that's
    restored, with the same doubt. A sample's address can still make its line a heading.

## Other rules
Output
- The restored text stays clean, and the doubts come beside it as byte ranges. `marked()` writes them
  into a copy for a reader.
- Case means Unicode's simple case folding, which swaps one character for one. Characters that fold
  together are one letter.

Words
- An apostrophe, period, `&`, `@` or `_` between letters or digits is part of a word. A hyphen parts
  two words, which can still be a phrase. An emoji is punctuation, apart from a digit's keycap.
- A hyphen that directly follows a word and ends its line leaves it and the next word neighbors,
  whatever spaces are around the break. A blank line, a bullet, a `#` heading and separate lines still
  part them. A sample's capital on the new line is still discounted, and an address still ends there.
- The endings 's, 'm, 'd, 'll, 're and 've are left off a word of a sample or a phrase. They come back
  in lowercase, unless an entry spells them.
- Words are looked up without regard to how an accent or an apostrophe is encoded, or to ß and ss,
  or to ligatures.
- All numbers count as one word, so "May 5" teaches "May 12".

Samples
- Capitals are discounted at the start of a sentence or a line, and after any punctuation but a
  comma, a semicolon, a slash or the period of a title (Mr, Mrs, Ms, Dr, Prof).
- A heading is a line that begins with `#` and a space, is underlined, or is in title case with no
  final period but a dotted abbreviation's. So a bare list of names teaches little, and so does
  "Visit the U.S.": put them in longer sentences.
- The minor word before a heading's address may have a capital, as in "Pay At www.acme.com". It can't
  be part of another address.
- A line with no lowercase letter teaches nothing.
- A phrase is only known if none of its words was discounted, apart from a title and the word after it
  (see Titles). A name that only ever opened a sentence leaves its first word in lowercase, and marked.

Choices
- A phrase gives way to a longer one that contains it. Among overlapping ones a name (two or more
  words with capitals) wins, then the longer, the commoner and the earlier.
- A tie between spellings goes to lowercase, and then to the one whose capitals come first.
- A spelling is doubtful unless it's at least four times as common as each rival. A word's spellings
  inside names are only rivals of its habit if one of them is commoner than the habit.
- A doubt is dropped if every alternative would look the same, unless the word is unknown. A word
  with no letter that has case is never marked. Georgian, whose words never begin with a capital,
  counts as having none.

Sentences
- A sentence begins after a blank line, a bullet, a `#` heading, or a `?` or `!` that doesn't close a
  quotation or a bracket. It needs a space after it, and a later comma, semicolon, period or `=` takes
  over from it, as in `"Why?", she said`.
- Unless the samples show otherwise, one also begins after a period and in `said, "…`, but not after
  a colon, an ellipsis, `?"` or a dotted abbreviation such as "e.g.".
- A capital after those four only shows otherwise if the same sample has that word small.
- A dotted number such as "3.1" only counts as a label on a line that may begin a sentence. A list
  label or a time counts on any line. A sample's capital is discounted after all three on any line,
  but not after "3.1," or "3.1-".
- Armenian's full stop is a period, and a semicolon between Greek words is a question mark, unless it
  follows a single letter.
- Headings in the input are restored as sentences, and "iPhone" keeps its spelling at an opening.
- Lines end in LF or CR LF. Any other white space is a space, Unicode's two hyphens are hyphens, and a
  byte order mark is ignored.

Labels
- A time has two or three parts, and each after the first has two digits. A Roman numeral is well
  formed, so "(vix)" is no label. A line's end is not the space that a label needs.
- For a capital after a label to count, its word may be small in a heading or an address, but not just
  as a label.
- Stars and underscores before the next word change nothing, as in "1) **We pay**".
- In a sample, "Am" after a time is a word that may open a sentence, and not AM.
- In a sample, a label's letters don't show whether a sentence began before them. Small ones don't
  keep their line from being a heading, or from being all capitals.
- A sample's lettered label is in no phrase, so "and" before a line that begins "i)" never outvotes
  "and I".
- A label that begins a longer entry gets no sentence's capital: "(c) Acme".

Titles
- If a known phrase holds both a title and the next word, all of that word's phrases are ranked as
  usual, and the title adds no capital to the winner or to a doubt's alternatives.
- Outside headings, a title and the word after it are a phrase, and that word's spellings count alike.
  That holds even if the title's capital is discounted, if it follows another capital as in
  "Prof. Dr. van Dyke", or if a line ends between the two. A title's discounted capital only spells
  the title itself if running text never has that title.
- In a sample, a lowercase "ms" after a number is a unit. It begins no phrase, and its period ends a
  sentence. So does the period of "the Dr's.", in any text.
- "and" and "or" get no capital from a title, but the samples can give them one, as in "Dr. Or".

Glossaries
- An entry's last word with no ending wants the text's ending small. If several entries have a word as
  it comes back, the one that would win among them spells its ending. So "MOODY" and "MOODY'S" together
  give "MOODY's", marked.
- "&", stars, underscores and a title's period leave two words neighbors, in an entry as in a phrase.
  So does the space after a time or a dotted number that opens a line: "9:30 Club" matches there.
- Between two words that aren't neighbors, the text may have no more punctuation than the entry. At
  an entry's ends it may. Any run of white space is one space, and how an apostrophe or a hyphen is
  encoded makes no difference. So a hyphen that ends a line matches "Pre- and" as well as "Coca-Cola".
- A tie between entries of the very same words goes to one entry as a whole, by its first word that
  differs, or else by its first ending that does. Their punctuation plays no part, so "net" beats
  ".NET" where both match.
- Where a known phrase ties a word to a title, a one-word entry is content with or without the title's
  capital. So neither "Mr. Brown" for the entry "brown" nor "Dr. van" for "van" is marked. The same
  goes for a label that a known phrase spells.

Addresses
- An ending such as 's doesn't part an address, so "ann's-team@acme.com" is one.
- A known phrase spells a word of an address, with no mark. So samples with "to Sales@Acme.com" give
  that again after "to". Where the phrase has a capital, an entry of two or more words still outranks
  it, and is written as listed.
- Otherwise an entry's capitals are only offered in an address, so the entry "Sales@Acme.com" leaves it
  small and marked.
- A word of an address that stays small has a small ending too, and an entry's capitals for that are
  only offered. If a known phrase gives the word a capital, a listed ending follows it as usual.
- An unknown word of an address has its capitalized form as an alternative, wherever it stands.
