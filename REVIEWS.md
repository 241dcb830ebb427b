# Reviews

## 2027-01-09, of 05ef55b

Three bugs, all in uncommon situations. With the current files in place, no number, amount or month
was wrong. The commands below use these lines, with other ids, prices and clients as given:

    {"type":"invoice","office":"T","id":"i0","client":"M","service_date":"2026-12-05","items":[{"description":"d","price":100}]}
    {"type":"reversal","office":"T","id":"r0","invoice":"i0","reason":"w"}

### Bugs

**1. An old register that lacks issued invoices is accepted, if it has the series' last number.**

- Input: the invoices `i0` to `i5`, in a new folder, by `issue books six --today 2027-01-09
  --silence 50 --seed 27 --timeout 1s --delay 200ms`. The register records the batch in two parts.
  Copy `books/register.*` as soon as it has `i5`, when it has just 00002, 00003 and 00006. Let the
  run end, and put that copy back. Then send the reversal `r0`, and run `close books T 2026-12`.
- Right: exit code 3, with nothing issued or closed. README.md said that a run on an old copy of the
  register issues nothing. By NOTES.md's rules 4 and 6, a credit note needs an invoice that the
  register has recorded, and a number is called issued only if the register does.
- Seen: `issued T-2027-00007, credit note r0, 124.00 EUR`, with exit code 0 and no warning, though the
  register has no 00001. `close` then closed the month with all six invoices. The register still
  lacks three of them. It happens without silence too, if the copy is made between a refusal and its
  cancellation, and the batch has a later number.
- README.md did say that earlier records aren't compared. It now says what follows from that.

**2. A large batch takes minutes when invoices are reversed twice.**

- Input: a folder with the invoices `i0` to `i199999`. Send two reversals of each, `r0`, `s0`, `r1`,
  `s1` and so on, with `--batch 1000000 --delay 500ms`.
- Right: a few seconds. The same file takes 2 s with `--batch 100 --delay 0s`, and 6 s with
  `--batch 1000000` and the default delay. One reversal of each takes 7 s, even with `--delay 2s`.
- Seen: 132 s, or 74 s with `--batch 100000`. It takes both a very large batch and a slow register.

**3. `journal` and `vat` sometimes fail as a worker starts.**

- Input: in one shell, run `issue` again and again with one new invoice. In another, keep running
  `journal` and `vat` on that folder.
- Right: they print. README.md says that they work while a worker runs.
- Seen: exit code 2, and `the journal changed while it was being read, so try again: busy`. That was 3
  of 9,050 reads of a small journal, and 1 of 90 with 200,000 invoices. It never happened beside one
  long run, and nothing wrong was printed.

### Known gaps, for the owner to decide

Each was tried, and could hurt a user.

- **A lost closing lets a declared month change.** Close December at 24.00 of VAT, restore the journal
  from just before, and send a December invoice. It's issued without a warning, and December, closed
  again, has 48.00. A journal that's cut short just before its closing also prints the month as open.
- **Restoring the whole folder uses numbers again,** since the simulated register is in it too.
  T-2027-00002 went to two invoices. README.md didn't say so, and now does.
- **A `--today` that's too far ahead delays a reversal's VAT.** An invoice for 2027-01-05 that's sent
  with `--today 2028-01-09` counts in 2027-01. Reversed the same day with the right date, its credit
  note counts in 2028-01. After one run with `--today 2027-10-09`, a run in January bills a service of
  2027-08-05, and its reversals count in October.
- **Ids that look the same are each billed.** That includes `Tõnu` with õ as one character and as o
  plus a tilde, which Unicode calls the same text, and `x` with and without a blank Braille cell
  (U+2800). That cell also passes as a client's whole name.
- **A service year that's mistyped by three or less is billed as typed.** 2025-01-05 for 2027-01-05
  gets 22%.
- **A partly credited invoice can't be reversed.** That's the open question in NOTES.md. The rejection
  gives the right sum.

### What else was tried

- 3,000 random histories against a model written for this review, with three runs each. They had
  shared ids, repeats, reversals, refusals, silence, slow input, four batch sizes, the year's end, a
  clock that goes back, and closings. The documents, dates, amounts and months' totals all agreed.
- About 85 odd lines: prices, quantities and dates at their limits, repeated or unknown fields, odd
  Unicode, bad UTF-8, and reversals of themselves or of a reversal. Options at their limits.
- Two rival workers on 100,000 drafts, killed 144 times. They ended with the documents of an unbroken
  run, and a closed month printed the same throughout.
- A journal cut or damaged at each byte, files replaced or removed during a run, a linked folder, a
  full standard output, the program piped into itself, and a folder from the build before reversals.
- An invoice of a million items, 100,000 offices, and 100,000 credit notes or reversals on one
  invoice, each under 10 s. 16,000 rounded credit notes on one invoice took 16 s, as README.md warns.
- Not tried: power cuts and a disk that refuses to sync, which only the project's simulations cover.

## 2027-01-09, a second look, of 09b305a

The code is the same as above, so those three bugs and six gaps stand. This review looked elsewhere:
at a failing or slow disk, backups, odd folders and older builds. It found two more bugs, both rare.
With the current files in place and a sound disk, no number, amount or month was wrong. The drafts
are the two lines above, with other ids, prices and clients as given.

### Bugs

**4. A register that has cancelled a series' last number is accepted, though the journal calls it
issued.**

- Input: issue `i0` in `books`, and copy that folder to `trial`. Send `i1` to `books`, and to `trial`
  with `--refuse M`, so T-2027-00002 is issued in one and cancelled in the other. Copy
  `trial/register.*` into `books`. Send it a reversal `r1` of `i1`, and run `close books T 2026-12`.
- Right: exit code 3, with nothing issued or closed. README.md gives 3 for a register that disagrees
  with the journal, and NOTES.md's rules 4 and 6 apply as in bug 1. It does stop if the two `i1` have
  different prices.
- Seen: `issued T-2027-00003, credit note r1, 124.00 EUR`, with exit code 0 and no warning. December
  was closed with 24.00 of VAT for the invoice that the register has cancelled.
- The other way round, with `--refuse M` on `books`, the same bill was issued again as `i2`. The
  register then had it twice, and December was closed without the first.
- It takes a register from a copy that has run on by itself. Unlike in bug 1, no record is missing,
  and the one that differs is the last, which a run does ask for. README.md's list of copies that go
  unnoticed doesn't have this one.

**5. A whole journal is reported as not there, if its unused second file is missing.**

- Input: issue `i0`, close December, and remove `books/journal.1`, which has 64 bytes and no
  documents. Run `journal`, `vat` or `close`.
- Right: they print, since `issue` accepts this folder, or else they name the missing file.
- Seen: `there's no journal in that folder`, with exit code 2. After `issue books /dev/null`, the
  month printed as closed again. Nothing is lost, unless the user believes it and restores an old copy.

### Known gaps, for the owner to decide

Each was tried, and could hurt a user.

- **A reversal can undo another client's invoice, if the sender uses an id again.** Invoice `17` of
  2026 is Mari's, for 620.00. In 2027 a file has a new `17` for Peeter, and a reversal of `17`.
  Peeter's invoice is rejected, as it should be, but the reversal is issued, and gives Mari 620.00
  back. Its line of output names neither the client nor the invoice.
- **A mistyped folder starts the series again.** `issue` creates it, gives T-2027-00001 to a draft that
  has a number in the right folder, and exits with 0. The only sign is two lines on standard error.
- **A mistyped office bills twice.** The same invoice sent as `TLNI` and then `TLN1` is issued in both.
- **A backup made while a worker is busy may be useless.** Of 60 copies made a file at a time, 21
  stopped `issue` with exit code 3, since their journal and register disagree. `journal` printed all
  60 without complaint. README.md doesn't say to stop the worker first.
- **A stopped worker drops waiting credit notes without a word.** Pipe in a reversal before its
  invoice, and end the worker with SIGTERM. Nothing is printed for it, and the next run issues the
  invoice, which then stands. With a pipe, there may be no file to send again.
- **`vat` can print as closed a month that then changes,** as README.md warns, against rule 10. With
  the closing's sync made to hang and then fail, `vat` printed December as closed at 24.00 of VAT.
  `close` exited with 2, and one more invoice made it 48.00.
- **`vat` can't print a closed month from a disk that can't sync,** as a read-only archive may be. With
  every sync made to fail, it exited with 2, though an open month printed. No such real disk was tried.
- **Correcting an old id bills twice.** Where the first build had issued `"a1 "`, `a1` was issued too.

### What else was tried

- 1,950 runs of `issue` and `close`, with a kill or a lasting or single error set for each sync, write,
  truncation or read in turn, by strace. Nothing that they printed was lost, and running them again
  always gave the journal of an unbroken run. So did 600 runs with read errors on 20,000 invoices.
- A file size limit, syncs of 150 ms, 1,000 connections, a slow reader of the output, one core, few
  file descriptors, closed standard streams, signals, and giving up while the input is still open.
- Folders with odd names, inside one another, or with linked files. Output appended to the input.
- A folder from the first build, with drafts that today's checks reject. It printed the same, and was
  reversed, credited and closed correctly. The build before `close` then refused it and changed nothing.
- About 40 more odd lines: UTF-16, Latin-1, byte-order marks, escapes in field names, deep nesting,
  huge exponents, and two drafts on a line. The years 0 and 9999, and other time zones.
- 100,000 rounded credit notes before their invoices (19 s), 500,000 without one (1 s), and a line of
  three million items through a pipe (2 s). Drafts that keep clashing over an id go out one or two to
  a batch, so 2,000 took 6 s.
- Not tried: real power cuts, and a worker running through a real midnight.
