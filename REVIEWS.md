# Reviews

## January 8, 2027, at 8fdb90a

No wrong amount was found. There are two bugs, and both need a claim far larger than the brief's forty items.

### What was tried

All of it was in Chromium, on the site that `stet build` makes.

- 400 random claims, against a model that was written from README.md. They had every order of stages, nested caps and limits, earlier payments, replacements, set payments, and amounts from $0 to the largest. Every item's payment and "Still recoverable" agreed to the cent, every account added up, and each set payment was disclosed with its reason.
- The edges of "Set payment", a decimal comma, odd text in "Reason", odd dates, and 23 awkward pasted lists.
- Dragging, reordering, Undo and Redo, a field that's left half typed, widths from 390 to 1,500 pixels, and the copied statement, its print layout and the download.
- Replacing a claim and getting it back, a file that's cut short or altered, two tabs on one item, a killed browser, full storage, and two earlier versions of the page, each also left open beside this one.
- Claims of 250 to 5,000 items.

### Bugs, worst first

**1. Filing a long list at once freezes the page for minutes, and so does "Next claim".**

- *Input:* on a blank policy, paste 5,000 lines such as `Thing 1, 100, 2`, and then add a level "Contents". In Items, tick them all and file them under Contents. Then choose "New › Next claim on this policy".
- *Right answer:* a few seconds each, since an edit settles and saves the same claim in one. The contents of a house that has burned can run to thousands of lines, and the page sets no limit.
- *What it did:* the answers were right, but the tab was frozen for these times, with no sign of progress.

| Items | One edit | Filing them all | Next claim |
|-|-|-|-|
| 1,000 | 0.2 s | 4 s | 2 s |
| 2,000 | 0.3 s | 27 s | 13 s |
| 3,000 | 0.4 s | 81 s | 44 s |
| 5,000 | 1 s | 7 min 21 s | 4 min 15 s |

**2. A browser that held a large claim from the previous version loses up to half its room, and the page can't get it back.**

- *Input:* in the page at 8636813, file 1,000 items under a policy with a $500 deductible, a $50,000 limit and 10% a year, recoverable, and record four payments. Load today's page in that browser, change the claimant's name, and record a fifth payment.
- *Right answer:* it's saved. The claim then takes 3.2 MB, and README.md gives room for about 5 MB, or seven payments on a thousand items. A fresh browser saved eight on the same claim.
- *What it did:* it said "Your changes couldn't be saved on this device.", and after a reload the fifth payment had gone and was due again. The browser also held 2.3 MB under `claim.replaced`, which the page never shows. That stayed after "New › Blank policy", and the next claim of that size failed at its fifth payment too.

### For the owner to decide

Each of these follows README.md, and was seen.

1. **May a set payment go over a cap or a limit?** This is README.md's open question. In the sample, set the Omega to $5,200, "Approved in full". The field takes it with no warning, and it's paid $1,500.00. Its account gives both the cap and "Approved in full".
2. **Should a set payment come before the other items under a limit?** In the sample, set "Cash from the desk" to $200. That uses up the Cash limit, and the gift cards are paid $0.00.
3. **Should the page say when set payments leave a deductible untaken?** In the ticket's claim A, approve both items in full. The policy pays $6,500.00, as the ticket asks. The statement says that set payments bear no deductible, but not that $500.00 went untaken.
4. **Should clearing a set payment clear its reason?** Set the sofa to $0, "Belongs to a lodger", clear the amount, and later set it to $4,000. Unless the reason is changed too, its account reads "set by hand at $4,000.00. Reason: Belongs to a lodger".
5. **Should more names count as totals?** Paste `Sofa⇥1200` and `Total claimed⇥1200`, or `Total ($)`. The page offers "2 items, for $2,400.00". That's the owner's own rule, but these are likely names for a total.
6. **Should "Next claim" reserve what's still recoverable?** A $4,000 sofa under a $5,000 limit is paid $2,000, with $2,000 recoverable. The next claim has $3,000 of the limit, so the two could come to $7,000. The confirmation does say that nothing is reserved, as the owner asked.

## January 8, 2027, at bbb4fc2

A second look at the same code, where the review above didn't go. There's one more bug, and a list of three lines shows it. The two above are still open.

### What was tried

All of it was in Chromium, on the site that `stet build` makes.

- Some 60 more pasted lists, written as a claimant might write them: missing or mixed separators, semicolons, quotes, cells of two lines and swapped columns.
- 900 random clicks, drags, keys and entries, in six runs. Nothing panicked. After each run every account added up, a new tab showed the same statement, and Undo and Redo went all the way back and forward.
- Double clicks and a held Enter on buttons that remove or record, moves by keyboard, and scrolling, dragging and a canceled drag by touch.
- Two tabs that record the same payment, a frozen tab, one brought back by Back, two crashes in a row, blocked storage, and a saved claim from a later version.
- Today's date in six time zones and languages, printing the statement and a payment's own to PDF, also in dark mode, formulas as names in the download, and sorting and searching Items.
- 300 levels, and levels 12 deep. Flow is the slowest view: with 1,000 items in 60 levels, an edit takes 13 seconds there and under one in Outline or Items.

### Bugs

**1. A pasted line with no comma after its name is split at the comma in its amount, and loses its thousands without warning.**

- *Input:* on a blank policy, paste these lines, add them, and file them under the policy.

      Lamp, $300
      Engagement ring $3,800
      Television $2,000

- *Right answer:* line 2 is reported and nothing is added, or else it's three items for $6,100.00. README.md says that a line that isn't an item is reported, and the page does report both `Lamp $300` and `Sofa, 1,200`. Nobody who writes `$3,800` means $800.
- *What it did:* it offered "3 items, for $1,100.00", and added "Engagement ring $3" at $800.00 and "Television $2" at $0.00. The statement read "You claimed $1,100.00 for 3 items. The policy pays $1,100.00, which is all of it." That's $5,000 short.
- *Also seen:* `Television - $1,599.99` is read as $599.99, `Laptop: 2,499, 2` as $499.00, and `Sofa;1200,50` as $50.00. In a list with no commas after its names, the lines under $1,000 are reported and the larger ones aren't. So someone who mends each line that the page names is left with just the dearest items wrong.

### For the owner to decide

Each of these was seen, and README.md doesn't rule it out.

1. **Should another claim clear the payment form's note and date?** In the sample, type the note "Check 1041 to Marta Okafor" and the date December 1, 2026, and don't record it. Start a blank policy, enter another claim, and record its payment. Both are still in the form, so unless they're changed, the new claimant's statement has that date and names Marta Okafor.
2. **Should filing say when it skips a ticked item?** In the sample's Items, search for "Cartier" and tick it, search for "Sapphire" and tick that, and file the ticked items under Valuables. Only the pendant is filed, and nothing says so. A test asks for this, but README.md says only "Tick several items to file them at once."
3. **Should an age have a believable limit?** Paste `Sofa⇥2⇥450`, a quantity and a price with no headings. It's offered as one item for $2.00, since any age up to 999 years is taken.
