# Notes

## Open questions
None.

## Rules that must always hold
1. Every number in a series belongs to exactly one document or one recorded cancellation. None is skipped or used twice.
2. Dates never go backward within a series.
3. A draft that fails its checks uses no number.
4. Credit notes, including reversals, never total more than their invoice, and none is numbered until the register has recorded that invoice.
5. Nobody is billed twice: a draft gets at most one number, however often it's sent. One that has a number is skipped as a repeat, however late it's sent again and whatever checks have been added since.
6. After silence, the worker asks the register what it recorded before it submits anything more for that office. The journal calls a number issued or cancelled only if the register does.
7. Nothing is numbered from a journal that lacks what the register has recorded.
8. No new number goes to an id with an invisible character other than an inner plain space. Invisible means white space of any kind, or a character that shows nothing (Unicode's default ignorable ones).
9. No new number goes to an invoice for a service more than three calendar years before the document's year. An invoice of any age can still be credited, at its own rate.
10. What's printed for a closed month never changes, whatever is sent or closed later, and through any crash. So a month can't be closed while a number that would count in it or an earlier one is pending, and no new document is dated in a closed month.
11. Every issued document counts in exactly one month, so an office's months add up to its journal's totals.
12. Once a reversal is issued, nothing is owed on its invoice, in either fee or VAT.
13. No credit note or reversal gets a number if an invoice on an earlier line of its input was rejected only for reusing its invoice's id.
14. Nothing is numbered or closed unless the register holds every number that the journal calls issued or cancelled, with the same document and outcome.
15. A worker that starts, runs or stops never makes `journal` or `vat` fail.

## Other rules
- Any well-formed office code opens a series, even a mistyped one. There's no list of offices.
- A draft gives its own prices, and the worker adds them up and adds VAT. It doesn't know the tariffs of the Notary Fees Act, or fees that are free of VAT.
- A document is dated when it's numbered, by the calendar in Estonia. So an act of 30 December that's invoiced on 2 January goes in the new year's series. `--today` is trusted like the clock.
- If the clock goes back, a series keeps its last date until the clock catches up. A clock or a `--today` that's too far ahead therefore dates the rest of that year's series, but no other year's.
- A credit note shares the invoices' series, in the year in which it's issued, and has its invoice's rate of VAT. Its VAT is whatever leaves the right VAT on the rest of the invoice, so crediting all of it gives back exactly what was charged. So a batch has at most one credit note on each invoice whose VAT has to be rounded, and the next waits to see if it's cancelled.
- A reversal is a credit note for its invoice's whole fee and all its VAT, so every rule here for credit notes applies to it. It's rejected if another credit note or reversal on that invoice stands. If one is pending, it waits to see whether that's cancelled.
- VAT is Estonia's standard rate on the service date: 18%, 20% from July 2009, 22% from 2024, and 24% from July 2025. It's worked out on the invoice's sum, and half a cent rounds up.
- A draft is rejected if it has an unknown or missing field, text with nothing visible in it, control characters, a negative price, a fraction of a cent, items whose sum is zero or more than 10^15 euros, or a service date after the document's date. Blank lines are skipped.
- A journal that holds a document from before a check was added still opens and prints, its pending numbers are settled, and a credit note may name any such invoice. Its id is still compared exactly, so `a1` is a new draft even where `"a1 "` has a number.
- Only the register's refusal of a document cancels its number. Silence never does, since the register may have recorded it, and a refused question counts as silence. To undo an issued invoice, send a reversal.
- A rejected draft can be corrected and sent again with the same id. A cancelled one needs a new id. A different draft with an id that has a number is rejected.
- An invoice is rejected only for reusing an id if it would get a number under a free one, and the id's holder is an invoice, whether issued, pending or cancelled. So one with a look-alike id, or whose date would be in a closed month, stops no credit note.
- Of two different drafts with one id, the earlier one that passes its checks gets it, at any batch size.
- A credit note holds no id until its invoice has come. It counts as arriving just after its invoice, so a draft in between can take the id.
- An office's drafts are numbered in the order they arrive, except for credit notes that have to wait. Those on one invoice keep their order, so the earlier ones are the ones that fit.
- A credit note is rejected if its invoice was cancelled, or if the input ends and its office has no such invoice. Until the input ends, it waits.
- In the printed journal, a document's title or client that's wider than 80 columns is cut short, and given in full in the row's note.
- If one office's batch can't be settled, the run stops for all offices, since they share the register.
- The register can give all its records in one answer, and a run numbers and rejects nothing until it has. If they break rule 7 or 14, the run stops, and settles no pending number, until the current copy is put back. A pending number that the register lacks, or has with either outcome, is no difference. `journal` doesn't ask the register, and prints an old copy as it is.
- A lost journal isn't rebuilt from the register. All offices stay stopped.
- A draft is rejected for a date in a closed month only if it would otherwise get a number. One with another fault is told of that fault.
- `close` prints a month that's closed already without asking the register or checking the date. It still exits with 2 if another worker has the folder.
- `vat` lists a pending number as just `pending`, even if it's late, and doesn't list a cancelled one.
- An office whose numbers are all cancelled or pending has numbers, so its months can be printed and closed. So can a month from before its first number.
