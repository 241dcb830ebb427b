import system { FakeDisk }
import ./book { Entry }
import ./samples

with Fs, Disk, FileInfo, FileControl = FakeDisk.new()

fn document(id: Str, number: Size) -> Document {
  :number(first) = Book.new("TLN").decide(samples.invoice(id), samples.date("2027-01-08"))
    else panic("it's a good draft")
  Document { ..first, number }
}

fn save_all(events: List<Event>) {
  var journal = open("books").0
  journal.save(events)
}

test "what was saved comes back, with its unsettled numbers pending" {
  save_all([
    :numbered(document("a", 1)),
    :numbered(document("b", 2)),
    :settled("TLN", :cancelled("why")),
  ])
  expect load("books")["TLN"].entries == [
    Entry { document: document("a", 1), outcome: :cancelled("why") },
    Entry { document: document("b", 2) },
  ]
  expect open("books").1["TLN"].pending() == [Entry { document: document("b", 2) }]
}

test "a journal that breaks a rule isn't used" {
  bad: Event = each(
    :numbered(document("b", 3)),
    :numbered(document("a", 2)),
    :settled("TLN", :issued),
    :settled("TRT", :issued),
  )
  save_all([:numbered(document("a", 1)), :settled("TLN", :issued), bad])
  expect load("books") fails _
  expect open("books") fails _
}
