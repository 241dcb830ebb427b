import system { FakeDisk }
import ./book { Entry }
import ./samples { document }

with Fs, Disk, FileInfo, FileControl = FakeDisk.new()

fn save_all(events: List<Event>) {
  var journal = open("books").0
  journal.save(events)
}

test "what was saved comes back, with its unsettled numbers pending" {
  save_all([
    :numbered(document("a", 1)),
    :numbered(document("b", 2)),
    :settled("TLN", :cancelled("why")),
  ])
  expect load("books")["TLN"].entries == [
    Entry { document: document("a", 1), outcome: :cancelled("why") },
    Entry { document: document("b", 2) },
  ]
  expect open("books").1["TLN"].pending() == [Entry { document: document("b", 2) }]
}

test "a journal that breaks a rule isn't used" {
  bad: Event = each(
    :numbered(document("b", 3)),
    :numbered(document("a", 2)),
    :settled("TLN", :issued),
    :settled("TRT", :issued),
    :closed("TRT", samples.month("2026-12")),
  )
  save_all([:numbered(document("a", 1)), :settled("TLN", :issued), bad])
  expect load("books") fails _
  expect open("books") fails _
}

test "a closing comes back, and only the invoices after it are late" {
  december = samples.month("2026-12")
  save_all([
    :numbered(document("a", 1)),
    :settled("TLN", :issued),
    :closed("TLN", december),
    :numbered(document("b", 2)),
  ])
  books = load("books")
  expect books["TLN"].is_closed(december)
  expect books["TLN"].entries.map(entry => entry.late_for) == [none, december]
}

test "a journal in which a closed month could change isn't used" {
  (numbered, closed): (Event, Event) =
    (:numbered(document("b", 2)), :closed("TLN", samples.month("2027-01")))
  (first, second) = each((numbered, closed), (closed, numbered))
  save_all([:numbered(document("a", 1)), :settled("TLN", :issued), first, second])
  expect load("books") fails _
}
