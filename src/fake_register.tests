// A register on a good day, for tests that add their own faults. It refuses the client Nobody.
import sim
import ./register { Answer, Record, Register, Request }

pub shared type FakeRegister { pub records: Map<Text, Record> = Map(), pub slow_office: Text = "" }

pub FakeRegister is Register {
  fn call(edit self, request: Request) -> Register.call {
    if sim.should_fail("call") { return :broken("no room") }
    if request is :submit([first, ..]) and first.document.draft.office() == @slow_office {
      Sim.delay(3_600_000)
    }

    :answered(match request {
      :submit(records) => records.map(record => accept(edit @records, record))
      :look_up(numbers) => numbers.map(number => {
        if @records.get(number) is some(held) { Answer.holds(held) } else { :holds_nothing }
      })
    })
  }

  fn all_records(self) -> Register.all_records { :ok(@records.values()) }
}

fn accept(edit records: Map<Text, Record>, record: Record) -> Answer {
  number = record.document.full_number()
  if records.get(number) is some(held) {
    expect held.document == record.document  // No number is ever offered for two documents.
    return :holds(held)
  }

  if record.outcome is :issued and record.document.client == "Nobody" { return :refused("who?") }
  records[number] = record
  :holds(record)
}
