# Notes

## Open questions
- **How are doubts marked, if the output may differ only in case?** The restored text is left clean,
  and the doubts come beside it as byte ranges. `marked()` writes them into a copy for a reader.
- **Is ß to SS a change of case?** Here it isn't. Case means Unicode's simple case folding, which
  swaps one character for one. So "STRASSE" can come back as "Strasse" but never as "Straße", and
  Turkish İ and ı are left as they came. Characters that fold together are one letter, so the micro
  sign comes back as a Greek mu.

## Rules that must always hold
1. I get my own text back. Only the case of its letters changes.
2. The case that my text arrived in makes no difference to the result, or to what is marked.
3. A phrase that my samples know is spelled their way, whatever its words do elsewhere.
4. The order in which I supply my samples makes no difference.
5. However often a word has capitals in a heading or at the start of a sentence, that never outvotes
   how it's written in running text.
6. A guess is never passed off as knowledge: a word that my samples don't have is marked.
