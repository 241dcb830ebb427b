// Reads drafts as they arrive, and prepares them on several cores.
import cores
import io
import ./desks { Arrival }
import ./drafts

// One draft is too little work to be worth a trip to another thread.
const lines_per_job = 32

pub type Intake = passed(Arrival) | failed(line: Int, reason: Text)

data Line { number: Int, text: List<u8> }

// Passes on each group of lines that arrive together, in the order of the input.
pub fn read_drafts<E>(take input: io.Reader, deliver: fn(take List<Intake>) fails E) {
  var lines = List<Line>(), number = 0
  while input.read_line() is some(text) {
    number += 1
    if not text.trim().is_empty() { lines.push(Line { number, text }) }

    // Reading on might mean a long wait, and these drafts shouldn't share it.
    if not input.buffered().has('\n') {
      deliver(cores.map(lines.chunks(lines_per_job).list(), job => job.map(prepare)).flatten())
      lines.clear()
    }
  }
}

fn prepare(line: Line) -> Intake {
  prepared = drafts.prepare(line.text) catch problem {
    return :failed(line.number, problem.message())
  }

  :passed(Arrival { line: line.number, prepared })
}
