// docnum issue FOLDER [DRAFTS]
// docnum journal FOLDER
// docnum vat FOLDER OFFICE MONTH
// docnum close FOLDER OFFICE MONTH
//
// Connects the worker to its files, to the simulated register and to the user.
import cli
import error
import io
import time { YearMonth }
import ./agreement
import ./book { Book }
import ./calendar { today_in_estonia }
import ./closing
import ./desks { BatchSize }
import ./drafts { Office }
import ./journal { Journal }
import ./register { Patience, Register, Tries }
import ./report
import ./simulated_register { Behavior, Chance, Clerk, Connection }
import ./vat
import ./worker { Connections }

// Numbers notaries' invoices and credit notes in unbroken series.
data Options { command: Command }

type Command =
  | issue(Issue)  // number drafts, and submit them to the simulated register
  | journal(folder: cli.File)  // print every series, with its running totals
  | vat(folder: cli.File, office: Office, month: YearMonth)  // print a month's VAT, by rate
  | close(Close)  // close a month and all before it, for good, and print its VAT

type Timeout = Duration where it > 0s, "must be more than 0s"
type Delay = Duration where it >= 0s, "must not be negative"

data Issue {
  folder: cli.File,               // where the journal and the simulated register are kept
  drafts: cli.FileOrDash?,        // one draft in JSON on each line; standard input by default
  batch: BatchSize = 100,         // the most documents in one batch
  connections: Connections = 16,  // how many offices may have a batch out at once
  timeout: Timeout = 1s,          // how long to wait for the register's answer
  tries: Tries = 20,              // stop after this many calls in a row get nowhere
  today: time.Date?,              // use this date in place of today's in Estonia
  delay: Delay = 10ms,            // simulation: how long the register takes to answer
  silence: Chance = 0,            // simulation: the percentage of calls that get no answer
  refuse: List<Text>,             // simulation: a client whose documents the register refuses
  seed: u64 = 0,                  // simulation: chooses which calls go wrong
}

data Close {
  folder: cli.File,       // where the journal and the simulated register are kept
  office: Office,         // the office's code
  month: YearMonth,       // such as 2026-12
  timeout: Timeout = 1s,  // how long to wait for the register's answer
  tries: Tries = 20,      // stop after this many calls in a row get nowhere
  today: time.Date?,      // use this date in place of today's in Estonia
  delay: Delay = 10ms,    // simulation: how long the register takes to answer
  silence: Chance = 0,    // simulation: the percentage of calls that get no answer
  seed: u64 = 0,          // simulation: chooses which calls go wrong
}

Options is cli.Cli { command as "COMMAND" }

Issue is cli.Cli {
  folder as "FOLDER",
  drafts as "DRAFTS",
  today as "--today DATE",
  silence as "--silence PERCENT",
  refuse as "--refuse CLIENT"
}

Close is cli.Cli {
  folder as "FOLDER",
  office as "OFFICE",
  month as "MONTH",
  today as "--today DATE",
  silence as "--silence PERCENT"
}

table Exit        | code: u8 {
  done            | 0
  needs_attention | 1
  cannot_run      | 2
  unsettled       | 3
}

type NotFound = journal | journal_file(name: Text) | office(Text)

fn NotFound.message(self) -> Text {
  match self {
    :journal => "there's no journal in that folder"
    :journal_file(name) =>
      "{name} is missing from that folder, but the journal's other file is there"
    :office(code) => "{code} has no numbers in that folder"
  }
}

fn issue(options: Issue) -> Exit {
  folder = options.folder.path()
  (saved, books) = journal.open(folder)
  run_with_register(:issue(options), folder, saved, books) catch agreement.NoAnswer(_) {
    stop(:unsettled, "the register doesn't answer; run again with the same drafts")
  }
}

fn close_month(options: Close) -> Exit {
  (folder, office, month) = (options.folder.path(), options.office, options.month)

  // Opening a journal creates or rewrites its files, which a mistyped folder or office mustn't do.
  _ = load_book(folder, office)

  // That first look took no lock, so the files may have been replaced since.
  (saved, books) = journal.open(folder)
  office_book = books.get(office) else fail NotFound.office(office)
  if office_book.is_closed(month) { return print_vat(folder, office_book, month) }

  run_with_register(:close(options), folder, saved, books) catch agreement.NoAnswer(_) {
    stop(:unsettled, "the register doesn't answer, so nothing was closed")
  }
}

// The commands that call the register. A closure won't do for one, since it wouldn't see the `with`
// in `run_with_register`.
type Job = issue(Issue) | close(Close)

fn run_with_register(
  job: Job,
  folder: Path,
  take saved: Journal,
  take books: Map<Text, Book>,
) -> Exit {
  proved require book.are_filed_by_office(books)

  :issue(Issue { timeout, tries, delay, silence, seed, .. })
    | :close(Close { timeout, tries, delay, silence, seed, .. }) = job
  refused_clients: List<Text> = if job is :issue(options) { options.refuse } else { [] }
  behavior = Behavior { silence_percent: silence, seed, refused_clients }
  patience = Patience { timeout, tries }

  with Clerk = simulated_register.open(folder, behavior), Register = Connection { delay } {
    match job {
      :issue(options) => run_worker(options, saved, books, patience)
      :close(options) => {
        today = options.today else today_in_estonia()
        closing.close(edit saved, edit books, options.office, options.month, today, patience)
        print_vat(folder, books[options.office], options.month)
      }
    }
  }
}

fn run_worker(
  options: Issue,
  take saved: Journal,
  take books: Map<Text, Book>,
  patience: Patience,
) -> Exit {
  proved require book.are_filed_by_office(books)

  settings = worker.Settings {
    batch_size: options.batch,
    connections: options.connections,
    patience,
    today: options.today,
  }

  var exit = Exit.done
  worker.run(saved, books, options.drafts?.path(), settings, notices => {
    if notices.any(notice => notice.needs_attention()) { exit = :needs_attention }
    io.write_stdout(notices.map(notice => "{notice.message()}\n").join(""))
  })

  exit
}

fn load_books(folder: Path) -> Map<Text, Book> {
  if journal.missing_files(folder) is [name] { fail NotFound.journal_file(name) }
  journal.load(folder) catch error.Error { cause: :missing, .. } { fail NotFound.journal }
}

fn load_book(folder: Path, office: Str) -> Book {
  var books = load_books(folder)
  books.swap_remove(office) else fail NotFound.office(office)
}

fn print_journal(folder: Path) -> Exit {
  io.write_stdout(report.render(load_books(folder)))
  :done
}

fn print_vat(folder: Path, office_book: Book, month: YearMonth) -> Exit {
  // A month that's printed as closed may be declared, so a power cut mustn't undo its closing. An
  // open month promises nothing, and needn't wait for the disk.
  if office_book.is_closed(month) { journal.sync(folder) }
  io.write_stdout(vat.render(office_book, month))
  :done
}

fn stop(exit: Exit, message: Str) -> Exit {
  io.print_error("docnum: {message}")
  exit
}

fn main() -> u8 {
  options = cli.read<Options>("docnum") catch e { return cli.report(e) }
  exit = match options.command {
    :issue(issue_options) => issue(issue_options)
    :journal(folder) => print_journal(folder.path())
    :vat(folder, office, month) => print_vat(folder.path(), load_book(folder.path(), office), month)
    :close(close_options) => close_month(close_options)
  } catch failure {
    match failure {
      io.Error(e) => stop(:cannot_run, "{e}")
      error.Error(e) => stop(:cannot_run, e.operator_message())
      NotFound(e) => stop(:cannot_run, e.message())
      closing.Refusal(e) => stop(:needs_attention, e.message())
      agreement.Mismatch(e) => stop(:unsettled, e.message())
      register.Failure(e) => stop(:unsettled, e.message())
      worker.Interrupted(_) => stop(:unsettled, "the work was interrupted")
    }
  }

  exit.code
}
