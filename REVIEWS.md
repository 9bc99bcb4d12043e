# Reviews

## 2027-01-07, at 0982c8a
I called the package from a program of my own. The address ticket's seven cases are right. 20,000
random sets of samples, entries and text gave no panic, changed only case, and gave the same result
in reverse order. I restored 109,000 words of manuals and licenses from themselves, and read the
commonest unmarked mistakes. Twenty kinds of very large or repetitive text, 200,000 small samples,
50,000 calls, and thousands of tied spellings each took under 3 s. By hand I tried the edges of
addresses, entries, titles, headings and sentence starts.

Below, `\n` is a line break, and lines are wrapped. **No wrong word is marked,** unless it says so.

### Bugs, worst first
1. **A heading with an address in it outvotes running text.**
   - Learn `How to Pay Your Bill at www.acme.com\n\nSo the bill is here, and you pay it, as your bank does.`
     Restore `YOU PAY YOUR BILL.`
   - Right: `You pay your bill.` The first line is in title case with no final period, so rule 5 of
     NOTES.md discounts it. No limit names this case.
   - Got: `You Pay Your Bill.`
   - Four copies of the heading also beat the very phrase, in `So you can pay your bill at the bank.`
     So do four of `How to Pay Your Bill Under Roe v. Wade`, `How Ann van Dyke Can Pay Your Bill`,
     `How to Pay Your Bill(s)` or `a. How to Pay Your Bill`. `How to Pay Your Bill at Acme` does no harm.
2. **A hyphenated name is lost when the line wraps at its hyphen.**
   - Learn `So we drank coca tea and a cola.`, and add the entry `Coca-Cola`. Restore
     `WE DRANK A COCA-\nCOLA.`
   - Right: `We drank a Coca-\nCola.`, or at least a mark, by rule 7. A hyphen and a wrapped line each
     leave two words neighbors, and text is often wrapped just there.
   - Got: `We drank a coca-\ncola.`
   - A known phrase is lost too, against rule 3: with no entry, learn
     `So we drank coca tea, a cola and a Coca-Cola.`
3. **No sentence begins after a period that has a comma or a semicolon among the marks before it.**
   - Learn `So we use a comma, and the rest is easy.` Restore `WE USE A COMMA (,). THE REST IS EASY.`
   - Right: `We use a comma (,). The rest is easy.` NOTES.md says that a sentence begins after a period
     unless the samples show otherwise, and one does after `(%).`
   - Got: `We use a comma (,). the rest is easy.` It's the same after `",".`, `(;).` and `&pound;.`
4. **Stars or underscores after a title break a known phrase or an entry.**
   - Learn `So we met Dr. van Dyke in the van.` Restore `WE MET DR. **VAN DYKE**.`
   - Right: `We met Dr. **van Dyke**.`, by rule 3. NOTES.md says that stars, underscores and a title's
     period leave two words neighbors.
   - Got: `We met Dr. **Van Dyke**.` It's the same with `_VAN DYKE_`.
   - Learn `So we met Dr. Lee in the van on the dyke.` instead, with the entry `Dr. van Dyke`, and it
     gives `Dr. **Van dyke**`, with only "Dr" marked.

### For the owner to decide
Each of these follows the written rules, but could hurt a user.
- **A known phrase gives an address capitals** (the first open question in NOTES.md), though the ticket
  wants every letter small. It takes no name, just one everyday pair of words: `So we use HTTPS in June.`
  gives `We use HTTPS://acme.com/in-June`, with only "acme.com" marked.
- **A sample's sentence that opens with an address teaches that the period before it ends nothing.**
  Learn `So we wrote to them. ann@acme.com wrote, and we wrote to them. www.acme.com is the site.`, and
  you get `We wrote to them. the site is.` The ticket said to leave learning alone.
- **A numbered list teaches the same of every number.** Learn
  `So we paid the rest in 1999:\n1. the bill\n2. the rest`, and you get `We paid in 1999. the rest`.
- **An entry's own last mark starts a sentence.** The entries `Acme Inc.` and `Yahoo!` give
  `Acme Inc. Paid the bill.` and `Yahoo! Paid the bill.`, since rule 8 keeps them from the next word.
- **A passage in capitals counts as running text if its line has one small letter.** Four lines of
  `NOTE: THE GOODS ARE SOLD AS IS. See below.` beat `So the goods are sold as is.`, and give
  `The GOODS ARE SOLD AS IS.`
- **The ticket's definition of an address misses at both ends.** A dash doesn't end one, so
  `www.acme.com—Ann` gives "ann". Two hyphens part one, so `ann@xn--bcher-kva.com` opens a sentence as
  "Ann@xn", marked as unknown.
- **These named limits give wrong case with no mark:** `We paid.[1] we left.`, `(a) "we paid"`,
  "Mr. Van Dyke" from samples with "Dr. van Dyke", and lines that end in a bare CR. Four sample lines
  of `00:00:15.500 The rest is.` give `So, The rest is.`, and four headings
  `Meet the Board of Acme Inc.` give `We met the Board of it.`
