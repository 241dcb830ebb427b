import system { FakeDisk }
import ./samples { invoice_line }

with Fs, Disk, FileInfo, FileControl = FakeDisk.new()

fn read_all(text: Str) -> List<Text> {
  io.save("drafts", text)
  var seen = List<Text>()
  read_drafts(
    io.reader("drafts"),
    group => for intake in group {
      seen.push(match intake {
        :passed(arrival) => "{arrival.line} {arrival.prepared.draft.id()}"
        :failed(line, _) => "{line} failed"
      })
    },
  )

  seen
}

test "blank lines are skipped, a bad one spoils no other, and the last needs no newline" {
  expect read_all("\n{invoice_line("a")} \r\nnonsense\n{invoice_line("b").trim()}")
    == ["2 a", "4 failed", "5 b"]
  expect read_all("").is_empty()
}

test "drafts that are prepared side by side keep their order" {
  numbers = List.filled_by(200, at => at + 1)
  expect read_all(numbers.map(n => invoice_line("id{n}")).join("")) == numbers.map(n => "{n} id{n}")
}
