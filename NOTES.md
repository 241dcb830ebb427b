# Notes

## Open questions
- **Who dates a document?** The spec doesn't say. A draft gives only the date of the service, and the document is dated when it's numbered, by the calendar in Estonia. So nothing can be backdated, and an act of 30 December that's invoiced on 2 January goes in the new year's series.
- **When is a number cancelled?** Only when the register refuses its document. Silence never cancels one, since the register may have recorded it. To undo an issued invoice, send a credit note.
- **Do credit notes have a series of their own?** No. The spec gives one for each office and year, so they share it with the invoices.
- **Which offices exist?** There's no list, so any well-formed office code opens a series, even a mistyped one.
- **How is a fee worked out?** The draft gives its prices, and the worker adds them up and adds VAT. It doesn't know the tariffs of the Notary Fees Act, or fees that are free of VAT.

## Rules that must always hold
1. Every number in a series belongs to exactly one document or one recorded cancellation. None is skipped or used twice.
2. Dates never go backward within a series.
3. A draft that fails its checks uses no number.
4. Credit notes never total more than their invoice, and none is numbered until the register has recorded that invoice.
5. Nobody is billed twice: a draft gets at most one number, however often it's sent.
6. After silence, the worker asks the register what it recorded before it submits anything more for that office. The journal calls a number issued or cancelled only if the register does.
