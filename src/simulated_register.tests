import system { FakeDisk }
import ./register { Batch, Patience }
import ./samples

with Fs, Disk, FileInfo, FileControl = FakeDisk.new()

fn record(number: Size, client: Str = "Mari") -> Record {
  Record { document: samples.document("{number}", number, client), outcome: :issued }
}

test "the first record under a number stays, and is there for the next run" {
  cancellation = Record { ..record(1), outcome: :cancelled("why") }
  expect open("register", Behavior {}).accept([record(1)]) == [:holds(record(1))]

  var archive = open("register", Behavior {})
  expect archive.accept([cancellation]) == [:holds(record(1))]
  expect archive.accept([record(1, "Jaan"), record(2)]) == [:holds(record(1)), :holds_nothing]
}

test "a refused client's document isn't recorded, but its cancellation is" {
  var archive = open("register", Behavior { refused_clients: ["Jaan"] })
  expect archive.accept([record(1, "Jaan"), record(2)])
    == [:refused("it doesn't know the client Jaan"), :holds(record(2))]

  cancellation = Record { ..record(1, "Jaan"), outcome: :cancelled("why") }
  expect archive.accept([cancellation]) == [:holds(cancellation)]
}

test "silence can mean that none, some or all were recorded, or that they'll arrive later" {
  var seen = Set<Text>()
  for seed in 0..20 {
    var archive = open("register{seed}", Behavior { silence_percent: 100, seed: u64(seed) })
    expect archive.respond(:submit([record(1), record(2)])) is none

    archive.behavior.silence_percent = 0
    recorded_at_once = archive.records.size
    _ = archive.respond(:look_up([]))
    seen.add("{recorded_at_once} then {archive.records.size}")
  }

  expect seen.keys().sorted() == ["0 then 0", "0 then 2", "1 then 1", "2 then 2"]
}

test "a batch settles however the register misbehaves" (seed: u64) {
  batch = Batch {
    office: "TLN",
    documents: [record(1).document, record(2, "Jaan").document, record(3).document],
  }

  archive = open("register", Behavior { silence_percent: 60, seed, refused_clients: ["Jaan"] })
  with Clerk = archive {
    with Register = Connection { delay: 10ms } {
      receipt = register.settle(batch, Patience { timeout: 1s, tries: 200 })
      expect receipt.records.map(held => held.outcome) is [:issued, :cancelled(_), :issued]
    }
  }
}
