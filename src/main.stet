// docnum issue FOLDER [DRAFTS]
// docnum journal FOLDER
// docnum vat FOLDER OFFICE MONTH
// docnum close FOLDER OFFICE MONTH
//
// Connects the worker to its files, to the simulated register and to the user.
import cli
import error
import io
import time { YearMonth }
import ./agreement
import ./book { Book }
import ./closing
import ./desks { BatchSize }
import ./drafts { Office }
import ./journal
import ./register { Patience, Register, Tries }
import ./report
import ./simulated_register { Behavior, Chance, Clerk, Connection }
import ./vat
import ./worker { Connections }

// Numbers notaries' invoices and credit notes in unbroken series.
data Options { command: Command }

type Command =
  | issue(Issue)  // number drafts, and submit them to the simulated register
  | journal(folder: cli.File)  // print every series, with its running totals
  | vat(folder: cli.File, office: Office, month: YearMonth)  // print a month's VAT, by rate
  | close(Close)  // close a month and all before it, for good, and print its VAT

type Timeout = Duration where it > 0s, "must be more than 0s"
type Delay = Duration where it >= 0s, "must not be negative"

data Issue {
  folder: cli.File,               // where the journal and the simulated register are kept
  drafts: cli.FileOrDash?,        // one draft in JSON on each line; standard input by default
  batch: BatchSize = 100,         // the most documents in one batch
  connections: Connections = 16,  // how many offices may have a batch out at once
  timeout: Timeout = 1s,          // how long to wait for the register's answer
  tries: Tries = 20,              // stop after this many calls in a row get nowhere
  today: time.Date?,              // use this date in place of today's in Estonia
  delay: Delay = 10ms,            // simulation: how long the register takes to answer
  silence: Chance = 0,            // simulation: the percentage of calls that get no answer
  refuse: List<Text>,             // simulation: a client whose documents the register refuses
  seed: u64 = 0,                  // simulation: chooses which calls go wrong
}

data Close {
  folder: cli.File,       // where the journal and the simulated register are kept
  office: Office,         // the office's code
  month: YearMonth,       // such as 2026-12
  timeout: Timeout = 1s,  // how long to wait for the register's answer
  tries: Tries = 20,      // stop after this many calls in a row get nowhere
  today: time.Date?,      // use this date in place of today's in Estonia
  delay: Delay = 10ms,    // simulation: how long the register takes to answer
  silence: Chance = 0,    // simulation: the percentage of calls that get no answer
  seed: u64 = 0,          // simulation: chooses which calls go wrong
}

Options is cli.Cli { command as "COMMAND" }

Issue is cli.Cli {
  folder as "FOLDER",
  drafts as "DRAFTS",
  today as "--today DATE",
  silence as "--silence PERCENT",
  refuse as "--refuse CLIENT"
}

Close is cli.Cli {
  folder as "FOLDER",
  office as "OFFICE",
  month as "MONTH",
  today as "--today DATE",
  silence as "--silence PERCENT"
}

table Exit        | code: u8 {
  done            | 0
  needs_attention | 1
  cannot_run      | 2
  unsettled       | 3
}

type NotFound = journal | journal_file(name: Text) | office(Text)

fn NotFound.message(self) -> Text {
  match self {
    :journal => "there's no journal in that folder"
    :journal_file(name) =>
      "{name} is missing from that folder, but the journal's other file is there"
    :office(code) => "{code} has no numbers in that folder"
  }
}

fn issue(options: Issue) -> Exit {
  folder = options.folder.path()
  (saved, books) = journal.open(folder)
  behavior = Behavior {
    silence_percent: options.silence,
    seed: options.seed,
    refused_clients: options.refuse,
  }

  settings = worker.Settings {
    batch_size: options.batch,
    connections: options.connections,
    patience: Patience { timeout: options.timeout, tries: options.tries },
    today: options.today,
  }

  var exit = Exit.done
  with Clerk = simulated_register.open(folder, behavior) {
    with Register = Connection { delay: options.delay } {
      worker.run(saved, books, options.drafts?.path(), settings, notices => {
        if notices.any(notice => notice.needs_attention()) { exit = :needs_attention }
        io.write_stdout(notices.map(notice => "{notice.message()}\n").join(""))
      })
    }
  }

  exit
}

fn load_books(folder: Path) -> Map<Text, Book> {
  if journal.missing_files(folder) is [name] { fail NotFound.journal_file(name) }
  journal.load(folder) catch error.Error { cause: :missing, .. } { fail NotFound.journal }
}

fn load_book(folder: Path, office: Str) -> Book {
  var books = load_books(folder)
  books.swap_remove(office) else fail NotFound.office(office)
}

fn print_journal(folder: Path) -> Exit {
  io.write_stdout(report.render(load_books(folder)))
  :done
}

fn print_vat(folder: Path, office_book: Book, month: YearMonth) -> Exit {
  if office_book.is_closed(month) { journal.sync(folder) }
  io.write_stdout(vat.render(office_book, month))
  :done
}

fn close_month(options: Close) -> Exit {
  (folder, office, month) = (options.folder.path(), options.office, options.month)

  // Opening a journal creates or rewrites its files, which a mistyped folder or office mustn't do.
  _ = load_book(folder, office)

  var (saved, books) = journal.open(folder)
  if not books.has(office) { fail NotFound.office(office) }
  if not books[office].is_closed(month) {
    behavior = Behavior { silence_percent: options.silence, seed: options.seed }
    patience = Patience { timeout: options.timeout, tries: options.tries }
    today = options.today else worker.today_in_estonia()
    with Clerk = simulated_register.open(folder, behavior) {
      with Register = Connection { delay: options.delay } {
        closing.close(edit saved, edit books, office, month, today, patience)
      }
    }
  }

  print_vat(folder, books[office], month)
}

fn stop(exit: Exit, message: Str) -> Exit {
  io.print_error("docnum: {message}")
  exit
}

fn main() -> u8 {
  options = cli.read<Options>("docnum") catch e { return cli.report(e) }
  exit = match options.command {
    :issue(issue_options) => issue(issue_options) catch agreement.NoAnswer(_) {
      stop(:unsettled, "the register doesn't answer; run again with the same drafts")
    }
    :journal(folder) => print_journal(folder.path())
    :vat(folder, office, month) => print_vat(folder.path(), load_book(folder.path(), office), month)
    :close(close_options) => close_month(close_options) catch agreement.NoAnswer(_) {
      stop(:unsettled, "the register doesn't answer, so nothing was closed")
    }
  } catch failure {
    match failure {
      io.Error(e) => stop(:cannot_run, "{e}")
      error.Error(e) => stop(:cannot_run, e.operator_message())
      NotFound(e) => stop(:cannot_run, e.message())
      closing.Refusal(e) => stop(:needs_attention, e.message())
      agreement.Mismatch(e) => stop(:unsettled, e.message())
      register.Failure(e) => stop(:unsettled, e.message())
      worker.Interrupted(_) => stop(:unsettled, "the work was interrupted")
    }
  }

  exit.code
}
