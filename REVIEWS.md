# Reviews

## 2027-01-09, of 05ef55b

Three bugs, all in uncommon situations. With the current files in place, no number, amount or month
was wrong. The commands below use these lines, with other ids, prices and clients as given:

    {"type":"invoice","office":"T","id":"i0","client":"M","service_date":"2026-12-05","items":[{"description":"d","price":100}]}
    {"type":"reversal","office":"T","id":"r0","invoice":"i0","reason":"w"}

### Bugs

**1. An old register that lacks issued invoices is accepted, if it has the series' last number.**

- Input: the invoices `i0` to `i5`, in a new folder, by `issue books six --today 2027-01-09
  --silence 50 --seed 27 --timeout 1s --delay 200ms`. The register records the batch in two parts.
  Copy `books/register.*` as soon as it has `i5`, when it has just 00002, 00003 and 00006. Let the
  run end, and put that copy back. Then send the reversal `r0`, and run `close books T 2026-12`.
- Right: exit code 3, with nothing issued or closed. README.md said that a run on an old copy of the
  register issues nothing. By NOTES.md's rules 4 and 6, a credit note needs an invoice that the
  register has recorded, and a number is called issued only if the register does.
- Seen: `issued T-2027-00007, credit note r0, 124.00 EUR`, with exit code 0 and no warning, though the
  register has no 00001. `close` then closed the month with all six invoices. The register still
  lacks three of them. It happens without silence too, if the copy is made between a refusal and its
  cancellation, and the batch has a later number.
- README.md did say that earlier records aren't compared. It now says what follows from that.

**2. A large batch takes minutes when invoices are reversed twice.**

- Input: a folder with the invoices `i0` to `i199999`. Send two reversals of each, `r0`, `s0`, `r1`,
  `s1` and so on, with `--batch 1000000 --delay 500ms`.
- Right: a few seconds. The same file takes 2 s with `--batch 100 --delay 0s`, and 6 s with
  `--batch 1000000` and the default delay. One reversal of each takes 7 s, even with `--delay 2s`.
- Seen: 132 s, or 74 s with `--batch 100000`. It takes both a very large batch and a slow register.

**3. `journal` and `vat` sometimes fail as a worker starts.**

- Input: in one shell, run `issue` again and again with one new invoice. In another, keep running
  `journal` and `vat` on that folder.
- Right: they print. README.md says that they work while a worker runs.
- Seen: exit code 2, and `the journal changed while it was being read, so try again: busy`. That was 3
  of 9,050 reads of a small journal, and 1 of 90 with 200,000 invoices. It never happened beside one
  long run, and nothing wrong was printed.

### Known gaps, for the owner to decide

Each was tried, and could hurt a user.

- **A lost closing lets a declared month change.** Close December at 24.00 of VAT, restore the journal
  from just before, and send a December invoice. It's issued without a warning, and December, closed
  again, has 48.00. A journal that's cut short just before its closing also prints the month as open.
- **Restoring the whole folder uses numbers again,** since the simulated register is in it too.
  T-2027-00002 went to two invoices. README.md didn't say so, and now does.
- **A `--today` that's too far ahead delays a reversal's VAT.** An invoice for 2027-01-05 that's sent
  with `--today 2028-01-09` counts in 2027-01. Reversed the same day with the right date, its credit
  note counts in 2028-01. After one run with `--today 2027-10-09`, a run in January bills a service of
  2027-08-05, and its reversals count in October.
- **Ids that look the same are each billed.** That includes `Tõnu` with õ as one character and as o
  plus a tilde, which Unicode calls the same text, and `x` with and without a blank Braille cell
  (U+2800). That cell also passes as a client's whole name.
- **A service year that's mistyped by three or less is billed as typed.** 2025-01-05 for 2027-01-05
  gets 22%.
- **A partly credited invoice can't be reversed.** That's the open question in NOTES.md. The rejection
  gives the right sum.

### What else was tried

- 3,000 random histories against a model written for this review, with three runs each. They had
  shared ids, repeats, reversals, refusals, silence, slow input, four batch sizes, the year's end, a
  clock that goes back, and closings. The documents, dates, amounts and months' totals all agreed.
- About 85 odd lines: prices, quantities and dates at their limits, repeated or unknown fields, odd
  Unicode, bad UTF-8, and reversals of themselves or of a reversal. Options at their limits.
- Two rival workers on 100,000 drafts, killed 144 times. They ended with the documents of an unbroken
  run, and a closed month printed the same throughout.
- A journal cut or damaged at each byte, files replaced or removed during a run, a linked folder, a
  full standard output, the program piped into itself, and a folder from the build before reversals.
- An invoice of a million items, 100,000 offices, and 100,000 credit notes or reversals on one
  invoice, each under 10 s. 16,000 rounded credit notes on one invoice took 16 s, as README.md warns.
- Not tried: power cuts and a disk that refuses to sync, which only the project's simulations cover.
