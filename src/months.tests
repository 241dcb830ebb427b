// Runs the commands for a month's VAT on a simulated machine, whose date is 2027-03-01.
import server/scenarios { CommandResult, becomes_true, main_host, run_command, start_command }
import ./main
import ./samples { invoice_line }

// The folder `books` starts with an invoice for a service in December 2026.
fn with_invoice(scene: fn()) {
  scenarios.run(main.main, autostart: false, () => {
    expect run_command("issue books --today 2026-12-30", input: invoice_line("a")).exit_code == 0
    scene()
  })
}

fn december(state: Str) -> CommandResult {
  CommandResult {
    stdout: "TLN 2026-12: {state}\n"
      + "TLN-2026-00001, 24%, net 100.00, VAT 24.00\n"
      + "at 24%: net 100.00, VAT 24.00\n"
      + "total: net 100.00, VAT 24.00\n",
  }
}

fn refusal(exit_code: Int, message: Str) -> CommandResult {
  CommandResult { exit_code, stderr: "docnum: {message}\n" }
}

fn all_files() -> Map<Text, List<u8>> { main_host().edit_disk(disk => copy disk.files) }

test "a month's VAT is printed without changing a file, even while a worker runs" with scenarios {
  with_invoice(() => {
    files = all_files()
    expect run_command("vat books TLN 2026-12") == december("open")
    expect all_files() == files

    worker = start_command("issue books")
    worker.type_text(invoice_line("a", office: "TRT"))
    expect becomes_true(5s, () => worker.stdout().contains("issued"))
    expect run_command("vat books TLN 2026-12") == december("open")

    worker.close_input()
    expect worker.wait_for_exit(5s) == 0
  })
}

test "a bad month, office or folder exits with 2, and creates nothing" with scenarios {
  command = "vat"
  with_invoice(() => {
    files = all_files()
    for month in ["2026-13", "2026-00", "2026-1", "2026-12-01", "12"] {
      ran = run_command("{command} books TLN {month}")
      expect ran.exit_code == 2 and ran.stdout == "" and ran.stderr.contains("MONTH")
    }

    expect run_command("{command} books TRT 2026-12")
      == refusal(2, "TRT has no numbers in that folder")
    for folder in ["missing", "."] {
      expect run_command("{command} {folder} TLN 2026-12")
        == refusal(2, "there's no journal in that folder")
    }

    expect all_files() == files
  })
}
