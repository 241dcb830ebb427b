// Reads the journal beside a worker, or with files missing, on a simulated machine.
import tasks
import server/scenarios {
  CommandResult, check_concurrent, power_loss, remove_file, run_command, write_file,
}
import ./backups { all_files }
import ./commands { refusal, start_worker }
import ./main
import ./samples { invoice_line }

// The folder `books` starts with one invoice. If its worker lost power, the next copies the journal
// from one of its files to the other.
fn after_a_worker(loses_power: Bool, scene: fn()) {
  scenarios.run(main.main, autostart: false, () => {
    worker = start_worker(invoice_line("a"))
    if loses_power { power_loss() } else { worker.close_input() }
    _ = worker.wait_for_exit(5s)
    scene()
  })
}

// The worker's invoice is for another office, so `vat` has just one right answer.
test "vat and a worker both succeed, at whichever step of one the other runs" with scenarios {
  set_time_limit(120s)
  (vat, line) = ("vat books TLN 2026-12", invoice_line("b", office: "TRT"))
  is_vat_first = each(true, false)
  after_a_worker(each(true, false), () => {
    if is_vat_first {
      check_concurrent(vat, "issue books", reads: ["journal books"], second_input: line)
    } else {
      check_concurrent("issue books", vat, reads: ["journal books"], first_input: line)
    }
  })
}

test "journal and vat print, however their steps mix with those of several workers" with scenarios {
  set_time_limit(120s)
  after_a_worker(each(true, false), () => {
    readers = ["journal books", "vat books TLN 2026-12"]
    _ = simulate(
      only: [],
      () => tasks.all(
        () => for id in ["b", "c"] {
          expect run_command("issue books", input: invoice_line(id)).exit_code == 0
        },
        () => tasks.each_index(readers.size, at => {
          ran = run_command(readers[at])
          expect ran.exit_code == 0 and ran.stderr == "" and ran.stdout.count("TLN-2027-00001") == 1
        }),
      ),
    )
  })
}

fn lacks(name: Str) -> CommandResult {
  refusal(2, "{name} is missing from that folder, but the journal's other file is there")
}

test "a journal that lacks its unused file isn't said not to be there" with scenarios {
  after_a_worker(false, () => {
    remove_file("books/journal.1")
    expect run_command("journal books") == lacks("journal.1")
  })
}

test "nor is one that has only its unused file" with scenarios {
  scenarios.run(main.main, autostart: false, () => {
    write_file("books/journal.1", "\n{"-".repeat(62)}\n")
    expect run_command("vat books TLN1 2026-12") == lacks("journal.0")
  })
}

test "whichever files are missing, the user is told just that, and nothing changes" with scenarios {
  after_a_worker(each(true, false), () => {
    // After a power cut, this moves the documents to the other file.
    expect run_command("issue books").exit_code == 0

    missing = ["journal.0", "journal.1"].filter(_ => each(true, false))
    for name in missing { remove_file("books/{name}") }

    // Opening the register would make this again.
    if not missing.is_empty() and each(true, false) { remove_file("books/register.1") }

    files = all_files()
    for command in ["journal books", "vat books TLN 2026-12", "close books TLN 2026-12"] {
      ran = run_command(command)
      match missing {
        [] => expect ran.exit_code == 0
        [name] => expect ran == lacks(name)
        else => expect ran == refusal(2, "there's no journal in that folder")
      }

      expect missing.is_empty() or all_files() == files
    }
  })
}
