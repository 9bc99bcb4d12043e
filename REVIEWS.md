# Reviews
Each review describes the code as it was then. Since mended are the first one's bug 2, its bug 1 for an
address or "v.", and the second one's bugs 1, 3 and 5 and its "JOE's GARAGE".

## 2027-01-07, at 0982c8a
I called the package from a program of my own. The address ticket's seven cases are right. 20,000
random sets of samples, entries and text gave no panic, changed only case, and gave the same result
in reverse order. I restored 109,000 words of manuals and licenses from themselves, and read the
commonest unmarked mistakes. Twenty kinds of very large or repetitive text, 200,000 small samples,
50,000 calls, and thousands of tied spellings each took under 3 s. By hand I tried the edges of
addresses, entries, titles, headings and sentence starts.

Below, `\n` is a line break, and lines are wrapped. **No wrong word is marked,** unless it says so.

### Bugs, worst first
1. **A heading with an address in it outvotes running text.**
   - Learn `How to Pay Your Bill at www.acme.com\n\nSo the bill is here, and you pay it, as your bank does.`
     Restore `YOU PAY YOUR BILL.`
   - Right: `You pay your bill.` The first line is in title case with no final period, so rule 5 of
     NOTES.md discounts it. No limit names this case.
   - Got: `You Pay Your Bill.`
   - Four copies of the heading also beat the very phrase, in `So you can pay your bill at the bank.`
     So do four of `How to Pay Your Bill Under Roe v. Wade`, `How Ann van Dyke Can Pay Your Bill`,
     `How to Pay Your Bill(s)` or `a. How to Pay Your Bill`. `How to Pay Your Bill at Acme` does no harm.
2. **A hyphenated name is lost when the line wraps at its hyphen.**
   - Learn `So we drank coca tea and a cola.`, and add the entry `Coca-Cola`. Restore
     `WE DRANK A COCA-\nCOLA.`
   - Right: `We drank a Coca-\nCola.`, or at least a mark, by rule 7. A hyphen and a wrapped line each
     leave two words neighbors, and text is often wrapped just there.
   - Got: `We drank a coca-\ncola.`
   - A known phrase is lost too, against rule 3: with no entry, learn
     `So we drank coca tea, a cola and a Coca-Cola.`
3. **No sentence begins after a period that has a comma or a semicolon among the marks before it.**
   - Learn `So we use a comma, and the rest is easy.` Restore `WE USE A COMMA (,). THE REST IS EASY.`
   - Right: `We use a comma (,). The rest is easy.` NOTES.md says that a sentence begins after a period
     unless the samples show otherwise, and one does after `(%).`
   - Got: `We use a comma (,). the rest is easy.` It's the same after `",".`, `(;).` and `&pound;.`
4. **Stars or underscores after a title break a known phrase or an entry.**
   - Learn `So we met Dr. van Dyke in the van.` Restore `WE MET DR. **VAN DYKE**.`
   - Right: `We met Dr. **van Dyke**.`, by rule 3. NOTES.md says that stars, underscores and a title's
     period leave two words neighbors.
   - Got: `We met Dr. **Van Dyke**.` It's the same with `_VAN DYKE_`.
   - Learn `So we met Dr. Lee in the van on the dyke.` instead, with the entry `Dr. van Dyke`, and it
     gives `Dr. **Van dyke**`, with only "Dr" marked.

### For the owner to decide
Each of these follows the written rules, but could hurt a user.
- **A known phrase gives an address capitals** (the first open question in NOTES.md), though the ticket
  wants every letter small. It takes no name, just one everyday pair of words: `So we use HTTPS in June.`
  gives `We use HTTPS://acme.com/in-June`, with only "acme.com" marked.
- **A sample's sentence that opens with an address teaches that the period before it ends nothing.**
  Learn `So we wrote to them. ann@acme.com wrote, and we wrote to them. www.acme.com is the site.`, and
  you get `We wrote to them. the site is.` The ticket said to leave learning alone.
- **A numbered list teaches the same of every number.** Learn
  `So we paid the rest in 1999:\n1. the bill\n2. the rest`, and you get `We paid in 1999. the rest`.
- **An entry's own last mark starts a sentence.** The entries `Acme Inc.` and `Yahoo!` give
  `Acme Inc. Paid the bill.` and `Yahoo! Paid the bill.`, since rule 8 keeps them from the next word.
- **A passage in capitals counts as running text if its line has one small letter.** Four lines of
  `NOTE: THE GOODS ARE SOLD AS IS. See below.` beat `So the goods are sold as is.`, and give
  `The GOODS ARE SOLD AS IS.`
- **The ticket's definition of an address misses at both ends.** A dash doesn't end one, so
  `www.acme.com—Ann` gives "ann". Two hyphens part one, so `ann@xn--bcher-kva.com` opens a sentence as
  "Ann@xn", marked as unknown.
- **These named limits give wrong case with no mark:** `We paid.[1] we left.`, `(a) "we paid"`,
  "Mr. Van Dyke" from samples with "Dr. van Dyke", and lines that end in a bare CR. Four sample lines
  of `00:00:15.500 The rest is.` give `So, The rest is.`, and four headings
  `Meet the Board of Acme Inc.` give `We met the Board of it.`

## 2027-01-07, at 284d8c3
A second review of the same code, so nothing above is repeated. I looked at what a sample teaches
about punctuation and names, and at endings. These found no bug:
- 6,000 random cases, each with its samples, entries or text retyped in twelve ways, such as CR LF,
  decomposed accents, tabs and curly apostrophes
- restoring lines or paragraphs one at a time, against all at once
- every letter that has case, composed and decomposed
- README.md's examples, from a project that adds the package
- 52 MB of text, which is learned in 4 s and restored in 8 s, in 1.3 GB

As above, `\n` is a line break, lines are wrapped, and **no wrong word is marked.** Several copies of a
sample are each learned as a document.

### Bugs, worst first
1. **A clause's opening capital outvotes running text, if its number is directly under a heading.**
   - Learn `3. Payment\n3.1 The tenant pays.` four times, and `So the tenant pays.` once. Restore
     `SO THE TENANT PAYS.`
   - Right: `So the tenant pays.`, by rule 5. README.md discounts a capital after "a dotted number such
     as "3.1" that opens a line". NOTES.md adds that the line must be one that may begin a sentence, and
     one under a heading may. With a blank line under the heading, the answer is right.
   - Got: `So The tenant pays.`
   - It's the same for a clause after a semicolon: `So we agree that:\n3.1 You pay;\n3.2 The tenant pays.`
2. **Names after an abbreviation teach that it ends a sentence.**
   - Learn `So we met the U.S. Army and the U.S. Navy, and we paid an army and a navy.` Restore
     `THE U.S. PAID.`
   - Right: `The U.S. paid.` No sentence begins after a dotted abbreviation unless the samples show
     that, and this sample is a single sentence.
   - Got: `The U.S. Paid.`
   - Likewise `So it is Smith vs. Jones, Lee vs. Fox, Ray vs. Day, Ann vs. Bob, and us vs. them.` gives
     `It is us vs. Them.`, though its only ordinary word after "vs." is small.
3. **Whether a sentence begins after a label can go against nearly all of the samples.**
   - Learn `1) We pay.` 100 times and `1) we go.` once. Restore `1) WE PAY.`
   - Right: `1) We pay.`, or at least a mark. README.md says that a sentence begins there if the samples
     show that, and 100 of 101 do. The same lines in one document give it.
   - Got: `1) we pay.`
   - A transcript does it too. Learn
     `00:15 We pay.\n00:20 You go.\n00:25 They stay.\n00:30 It ends.\n00:35 and so on.` and
     `So we pay, you go, they stay and it ends.`, and you get `00:40 we pay.`
4. **A phrase isn't learned if "I" follows its capitalized last word.**
   - Learn `So in May I paid, and we may go.`, once or twenty times. Restore `WE PAID IN MAY.`
   - Right: `We paid in May.`, by rule 3. "in May" is two neighbors in running text, neither is
     discounted, and "May I" is no name. With "we" for "I" in the sample, the answer is right.
   - Got: `We paid in may.`
   - Likewise `So we told Bill I had the bill.` gives `We told bill.`
5. **A title-case heading with "if" in it outvotes running text.**
   - Learn `What to Do if Your Bill Is Late` four times, and `So your bill is late.` once. Restore
     `SO YOUR BILL IS LATE.`
   - Right: `So your bill is late.`, by rule 5. Newspapers' title case leaves "if" small, as it does
     "or" and "but". With "If" in the heading, the answer is right.
   - Got: `So Your Bill Is Late.` This is akin to the first review's bug 1, with an everyday word.
6. **A sentence's capital outvotes running text after the unit "ms" with no number.**
   - Learn `It is the delay in ms. The default is 5.` four times, and `So the default is 9.` once.
     Restore `SO THE DEFAULT IS 5.`
   - Right: `So the default is 5.`, by rule 5. "The" opens a sentence, and a small "ms" in a well-edited
     sample is no title. With "in s." or "in 5 ms." the answer is right.
   - Got: `So The default is 5.`
7. **The ending 's gets a capital after a period or stars.**
   - Learn `So we sold size S in the U.S. at a rate.` Restore `WE SOLD AT THE U.S.'S RATE.`
   - Right: `We sold at the U.S.'s rate.` NOTES.md says that the ending comes back in lowercase.
   - Got: `We sold at the U.S.'S rate.`
   - It's the same in `Acme Inc.'S` and `**Acme**'S`, with the entries `Acme Inc.` and `Acme`.
8. **No sentence begins after a `?` or `!` that follows an ellipsis.**
   - Learn `So we waited... and we paid, as we did.` Restore `DID WE...? WE PAID.`
   - Right: `Did we...? We paid.` NOTES.md says that one begins after a `?` that closes no quotation or
     bracket, and that only a later mark takes over from it.
   - Got: `Did we...? we paid.` It's the same after `…!`.

### For the owner to decide
Each of these follows the written rules, but could hurt a user.
- **A sample's addresses outvote its prose.** Four copies of `So we met at www.acme.com/ibm.` beat
  `So we left IBM.`, and give `We met ibm.` The ticket said to leave learning alone.
- **A bare number hides a sample's opening,** against rule 5. README.md's limit only says that no
  sentence begins there. Four copies of a numbered verse, `1 The rest is easy.`, beat
  `So the rest is easy.`, and give `So The rest is easy.` So does a footnote's number, in
  `So it ends.12 The rest is easy.`
- **A title with no period is no title,** though that's the usual British form. Samples with "Mr Fox" and
  "a brown gate" give `Mr brown`.
- **A plural possessive breaks a name.** "Teacher's Union" is learned as a phrase, but "Teachers' Union"
  isn't, so samples that also have "a union" give "union" there.
- **An entry can be overruled or missed for its apostrophes.** `JOE'S GARAGE` gives "JOE's GARAGE", and
  `Toys 'R' Us` doesn't match `TOYS ‘R’ US`, which comes back with "toys" and "us" small.
- **These openings get no capital:** `"Why?" "because we paid."` once a sample has `"Why?" she asked`,
  `d'Artagnan left.`, and a word that begins with a ligature, as "ﬁnally" from a PDF does.
