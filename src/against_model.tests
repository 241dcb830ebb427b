// Compares the program with the plain model.
import server/scenarios { CommandResult, run_command }
import ./backups { Kept, back_up }
import ./commands { with_empty_folder }
import ./plain_model { Conditions, Model, Numbered, Sample, euros, verdicts_in }

// With so few of each, drafts often meet.
type Office = tln | trt
type Cents = Int where 0 <= it <= 99

table Id | text: Str {
  a      | "a"
  b      | "b"
  c      | "c"
  pasted | "a "
}

table Day   | date: Str {
  early     | "2026-12-30"
  year_end  | "2026-12-31"
  new_year  | "2027-01-01"
  day_after | "2027-01-02"
  february  | "2027-02-01"
}

table Shape       | client: Str | service_date: Str {
  usual           | "Mari"      | "2026-12-30"
  refused         | "Nobody"    | "2026-12-30"
  at_an_old_rate  | "Jaan"      | "2025-06-30"
  maybe_too_early | "Mari"      | "2026-12-31"
  maybe_too_old   | "Mari"      | "2023-12-31"
  in_january      | "Jaan"      | "2027-01-01"
}

// A credit note or a reversal has an id of its own, unless it takes one that other drafts may have.
type Kind = invoice(Shape) | credit_note | credit_note_named(Id) | reversal(Id?)
data Choice { office: Office, invoice: Id, cents: Cents, kind: Kind }
type Choices = List<Choice> where it.size <= 16

table BatchSize | size: Int {
  one           | 1
  two           | 2
  three         | 3
  four          | 4
  large         | 100
}

// With `is_resent`, the run's input begins with all of the last one's.
data Run { choices: Choices, is_resent: Bool, day: Day, batch: BatchSize, refuses_mari: Bool }
type Runs = List<Run> where it.size <= 4

fn Choice.sample(self, own_id: Str) -> Sample {
  (id, kind): (Str, plain_model.Kind) = match @kind {
    :invoice(shape) => (@invoice.text, :invoice(shape.client, shape.service_date))
    :credit_note => (own_id, :credit_note(@invoice.text))
    :credit_note_named(name) => (name.text, :credit_note(@invoice.text))
    :reversal(name) => (name?.text else own_id, :reversal(@invoice.text))
  }

  cents = if kind is :reversal(_) { 0 } else { @cents }
  Sample { office: @office.name.upper_ascii(), id, cents, kind }
}

// Returns a row's cells from Date to Running total, without the blank ones.
fn expected_cells(one: Numbered, running_total: Int) -> Text {
  amounts = if one.is_cancelled { "" } else { " {amount_cells(one.net, one.vat)}" }
  "{one.date} {one.sample.title()} {one.client}{amounts} {euros(running_total)}"
}

fn amount_cells(net: Int, vat: Int) -> Text { "{euros(net)} {euros(vat)} {euros(net + vat)}" }

// The journal has to have the model's documents, under the numbers that the user was told, in
// order.
fn check_journal(model: Model, told: [Text]) {
  var unseen = copy model.numbered, series = "", count = 0, net = 0, vat = 0, last_date = ""
  for line in run_command("journal books").stdout.lines() {
    row = line.words().list().join(" ")
    if row.is_empty() or row.starts_with("Number") { continue }
    if row.strip_prefix("Series ") is some(heading) {
      (series, count, net, vat, last_date) = (Text(heading.cut(',').0), 0, 0, 0, "")
      continue
    }

    if row.starts_with("Total") {
      expect row == "Total {amount_cells(net, vat)}"
      continue
    }

    at = unseen.find_where(one => one.series() == series and row.contains(" {one.sample.title()} "))
      else panic("the model has no document for {row}")
    one = unseen.remove(at)
    count += 1
    if not one.is_cancelled { (net, vat) = (net + one.net, vat + one.vat) }

    number = "{series}-{count.zero_pad(5)}"
    expect "{row} ".starts_with("{number} {expected_cells(one, net + vat)} ")
    expect row.contains("CANCELLED") == one.is_cancelled and one.date >= last_date
    expect told
      .filter(message => message.contains(" {series}-"))[count - 1]
      .contains("{number}, {one.sample.title()}")
    last_date = one.date
  }

  expect unseen.is_empty()
}

// What the runs so far were given and have said, and what the model made of them.
data History {
  model: Model = Model {},
  drafts: List<Sample> = [],
  told: List<Text> = [],
  runs: Size = 0,
}

fn Run.refused(self) -> List<Text> {
  if @refuses_mari { ["Nobody", "Mari"] } else { ["Nobody"] }
}

fn History.drafts_for(self, run: Run) -> List<Sample> {
  var drafts = if run.is_resent { copy @drafts } else { List<Sample>() }
  for at, choice in run.choices { drafts.push(choice.sample("n{@runs}-{at}")) }
  drafts
}

fn issue(run: Run, drafts: [Sample], seed: Int, tries: Int = 100) -> CommandResult {
  options =
    "--today {run.day.date} --batch {run.batch.size} --refuse {run.refused().join(" --refuse ")}"
  run_command(
    "issue books {options} --seed {seed} --silence 40 --tries {tries}",
    input: drafts.map(draft => draft.line()).join(""),
  )
}

// Runs the command, which has to treat each draft as the model does.
fn History.check_run(edit self, run: Run, seed: u8) {
  @drafts = @drafts_for(run)
  @runs += 1
  messages = issue(run, @drafts, seed).stdout.lines().map(line => Text(line))
  conditions = Conditions { today: run.day.date, refused: run.refused() }
  expect verdicts_in(messages) == @model.run(@drafts, conditions)
  @told.append(messages.filter(message => not message.contains(" line ")))
}

test "batches and silences change nothing but the order of the numbers" (runs: Runs, seed: u8)
    with scenarios {
  set_time_limit(120s)
  with_empty_folder(() => {
    var history = History {}
    for run in runs { history.check_run(run, seed) }
    check_journal(history.model, history.told)
  })
}

test "a run that keeps being stopped and repeated ends with the same documents" (run: Run, seed: u8)
    with scenarios {
  set_time_limit(120s)
  with_empty_folder(() => {
    drafts = History {}.drafts_for(run)
    var told = List<Text>(), attempt = 0
    loop {
      attempt += 1
      ran = issue(run, drafts, Int(seed) * 1000 + attempt, tries: 1)
      told.append(
        ran.stdout.lines().filter(line => not line.contains(" line ")).map(line => Text(line))
      )
      if ran.exit_code != 3 { break }
      expect ran.stderr.ends_with("run again with the same drafts\n")
    }

    var model = Model {}
    _ = model.run(drafts, Conditions { today: run.day.date, refused: run.refused() })
    check_journal(model, told)
  })
}

type FewRuns = List<Run> where it.size <= 2

test "a restored journal or register is used only if it lacks no number, and does no harm otherwise" (
  kept: Kept,
  before_backup: FewRuns,
  after_backup: FewRuns,
  next: Run,
  seed: u8,
) with scenarios {
  set_time_limit(120s)
  with_empty_folder(() => {
    var history = History {}
    for run in before_backup { history.check_run(run, seed) }
    backup = back_up(kept)
    numbers_in_backup = history.model.numbered.size
    for run in after_backup { history.check_run(run, seed) }
    current = back_up(kept)

    backup.restore()
    if numbers_in_backup < history.model.numbered.size {
      stopped = issue(next, history.drafts_for(next), seed)
      expect stopped.stdout == "" and stopped.exit_code == 3
      current.restore()
    }

    history.check_run(next, seed)
    check_journal(history.model, history.told)
  })
}

// These are all the months in which a run's documents can count.
table Month | text: Str {
  oldest    | "2023-12"
  older     | "2025-06"
  december  | "2026-12"
  january   | "2027-01"
  february  | "2027-02"
}

// A run, and then an attempt to close a month.
data Round { run: Run, office: Office, month: Month, day: Day }
type Rounds = List<Round> where it.size <= 4

fn History.check_closing(edit self, round: Round) {
  (office, month) = (round.office.name.upper_ascii(), round.month.text)
  ran = run_command("close books {office} {month} --today {round.day.date} --silence 40")
  expect ran.exit_code == @model.close(office, month, round.day.date)
  expect ran.stdout == if ran.exit_code == 0 { @expected_vat(office, month) } else { "" }
}

fn History.expected_vat(self, office: Str, month: Str) -> Text {
  @model.vat(office, month, @told).join("\n") + "\n"
}

test "each month has the model's VAT, and a closed one never changes" (rounds: Rounds, seed: u8)
    with scenarios {
  set_time_limit(120s)
  with_empty_folder(() => {
    var history = History {}, declared = Map<(Text, Month), Text>()
    for round in rounds {
      history.check_run(round.run, seed)
      history.check_closing(round)
      for office in ["TLN", "TRT"].filter(code => history.model.has_numbers(code)) {
        for month in Month.all {
          printed = run_command("vat books {office} {month.text}").stdout
          expect printed == history.expected_vat(office, month.text)
          if printed.contains("closed") {
            expect declared.get_or_insert((office, month), printed) == printed
          }
        }
      }
    }

    check_journal(history.model, history.told)
  })
}

// Every draft is an invoice with the id `a`, or credits it. The other tests seldom draw these.
fn Run.on_one_id(self) -> Run {
  Run { ..self, choices: @choices.map(choice => Choice { ..choice, office: :tln, invoice: :a }) }
}

test "an id that's used again stops just the credit notes that the model stops" (
  rounds: Rounds,
  seed: u8,
) with scenarios {
  set_time_limit(120s)
  with_empty_folder(() => {
    var history = History {}
    for round in rounds {
      history.check_run(round.run.on_one_id(), seed)
      history.check_closing(Round { ..round, office: :tln })
    }

    check_journal(history.model, history.told)
  })
}
