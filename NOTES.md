# Notes

## Open questions
None.

## Rules that must always hold
1. Every number in a series belongs to exactly one document or one recorded cancellation. None is skipped or used twice.
2. Dates never go backward within a series.
3. A draft that fails its checks uses no number. So no new number goes to an id with an invisible character other than an inner plain space, or to an invoice for a service more than three calendar years before the document's year.
4. Credit notes, including reversals, never total more than their invoice, and none is numbered until the register has recorded that invoice. Once a reversal is issued, nothing is owed on its invoice, in either fee or VAT.
5. No credit note or reversal gets a number if an invoice on an earlier line of its input was rejected only for reusing its invoice's id.
6. Nobody is billed twice: a draft gets at most one number, however often it's sent. One that has a number is skipped as a repeat, however late it's sent again and whatever checks have been added since.
7. The journal calls a number issued or cancelled only if the register does. After silence, the worker asks the register what it recorded before it submits anything more for that office. Only a refusal of the document cancels its number, and a refused question counts as silence.
8. Nothing is numbered, rejected, settled or closed until the register has given all its records, in one answer, and they agree with the journal. The journal has to have each of the register's documents, and the register has to hold each number that the journal calls issued or cancelled, with the same document and outcome. It may lack a pending number, or have it with either outcome.
9. What's printed for a closed month never changes, whatever is sent or closed later, and through any crash. So a month can't be closed while a number that would count in it or an earlier one is pending, and no new document is dated in a closed month.
10. Every issued document counts in exactly one month, so an office's months add up to its journal's totals.
11. A worker that starts, runs or stops never makes `journal` or `vat` fail.

## Other rules

### Checks
- A draft is rejected if it has an unknown or missing field, text with nothing visible in it, control characters, a negative price, a fraction of a cent, items whose sum is zero or more than 10^15 euros, or a service date after the document's date. Blank lines are skipped.
- An invisible character is white space of any kind, or one that shows nothing (Unicode's default ignorable ones).
- A draft is told of a closed month only if it has no other fault. One with a look-alike id that has a number is told of that number.
- A document that today's checks would reject stays valid. Its journal opens, it's settled if it's pending, and it can be credited if it's an invoice.

### Dates and amounts
- A document is dated when it's numbered, by the calendar in Estonia. So an act of 30 December that's invoiced on 2 January goes in the new year's series. If the clock goes back, a series keeps its last date until the clock catches up.
- A draft gives its own prices, and the worker adds them up and adds VAT. It doesn't know the tariffs of the Notary Fees Act, or fees that are free of VAT.
- VAT is Estonia's standard rate on the service date: 18%, 20% from July 2009, 22% from 2024, and 24% from July 2025. It's worked out on the invoice's sum, and half a cent rounds up.

### Ids and order
- Of two different drafts with one id, the earlier one that passes its checks gets it, at any batch size, and the other is rejected. A credit note holds no id until its invoice has come, and counts as arriving just after it.
- An invoice is rejected only for reusing an id (rule 5) if it would get a number under a free one, and the id's holder is an invoice, whether issued, pending or cancelled. A look-alike id, or a date in a closed month, counts as another fault.
- An office's drafts are numbered in the order they arrive, except for credit notes that have to wait. Those on one invoice keep their order, so the earlier ones are the ones that fit.

### Credit notes and reversals
- A credit note shares the invoices' series, in the year in which it's issued. Its VAT is whatever leaves the right VAT on the rest of the invoice. So a batch has at most one credit note on each invoice whose VAT has to be rounded, and the next waits to see if it's cancelled.
- One that doesn't fit in what's left of its invoice waits while another on that invoice is pending, since that may be cancelled.
- One is rejected if its invoice was cancelled, or if the input ends and its office has no such invoice.

### Stopping
- If one office's batch can't be settled, or its numbers differ from the register's, the run stops for all offices. A lost journal isn't rebuilt from the register.

### Printing
- In the journal, a document's title or client that's wider than 80 columns is cut short, and given in full in the row's note.
- `vat` lists a pending number as just `pending`, even if it's late.
- An office whose numbers are all cancelled or pending has numbers, so its months can be printed and closed. So can a month from before its first number.
