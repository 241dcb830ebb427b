// Runs the real main on a folder that lacks some of the journal's files.
import server/scenarios { CommandResult, remove_file, run_command, write_file }
import ./backups { all_files }
import ./commands { after_a_worker, refusal, with_empty_folder }

fn lacks(name: Str) -> CommandResult {
  refusal(2, "{name} is missing from that folder, but the journal's other file is there")
}

test "a journal that lacks its unused file is reported by that file's name" with scenarios {
  after_a_worker(false, () => {
    remove_file("books/journal.1")
    expect run_command("journal books") == lacks("journal.1")
  })
}

test "a journal that has only its unused file is reported by the other's name" with scenarios {
  with_empty_folder(() => {
    write_file("books/journal.1", "\n{"-".repeat(62)}\n")
    expect run_command("vat books TLN1 2026-12") == lacks("journal.0")
  })
}

test "whichever files are missing, the user is told just that, and nothing changes" with scenarios {
  after_a_worker(each(true, false), () => {
    // After a power cut, this moves the documents to the other file.
    expect run_command("issue books").exit_code == 0

    missing = ["journal.0", "journal.1"].filter(_ => each(true, false))
    for name in missing { remove_file("books/{name}") }

    // Opening the register would make this again.
    if not missing.is_empty() and each(true, false) { remove_file("books/register.1") }

    files = all_files()
    for command in ["journal books", "vat books TLN 2026-12", "close books TLN 2026-12"] {
      ran = run_command(command)
      match missing {
        [] => expect ran.exit_code == 0
        [name] => expect ran == lacks(name)
        else => expect ran == refusal(2, "there's no journal in that folder")
      }

      expect missing.is_empty() or all_files() == files
    }
  })
}
