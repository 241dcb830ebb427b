// Helpers for the tests that run the real main on a simulated machine, in its folder `books`.
import server/scenarios {
  CommandResult, HostProcess, becomes_true, power_loss, run_command, start_command,
}
import ./main
import ./samples { invoice_line }

// Runs the scene on a machine that has no files yet, and whose date is 2027-03-01.
pub fn with_empty_folder(scene: fn()) { scenarios.run(main.main, autostart: false, scene) }

// Returns a worker that has issued the draft, and is waiting for more.
pub fn start_worker(line: Str) -> HostProcess {
  worker = start_command("issue books")
  worker.type_text(line)
  expect becomes_true(5s, () => worker.stdout().contains("issued"))
  worker
}

// The folder `books` starts with one invoice. If its worker lost power, the next copies the journal
// from one of its files to the other.
pub fn after_a_worker(loses_power: Bool, scene: fn()) {
  with_empty_folder(() => {
    worker = start_worker(invoice_line("a"))
    if loses_power { power_loss() } else { worker.close_input() }
    _ = worker.wait_for_exit(5s)
    scene()
  })
}

// The folder `books` starts with an invoice for a service in December 2026.
pub fn with_december_invoice(scene: fn()) {
  with_empty_folder(() => {
    expect run_command("issue books --today 2026-12-30", input: invoice_line("a")).exit_code == 0
    scene()
  })
}

// What's printed for that invoice's month, which is open or closed.
pub fn december(state: Str) -> CommandResult {
  CommandResult {
    stdout: "TLN 2026-12: {state}\n"
      + "TLN-2026-00001, 24%, net 100.00, VAT 24.00\n"
      + "at 24%: net 100.00, VAT 24.00\n"
      + "total: net 100.00, VAT 24.00\n",
  }
}

// How a command ends when it prints nothing but that message.
pub fn refusal(exit_code: Int, message: Str) -> CommandResult {
  CommandResult { exit_code, stderr: "docnum: {message}\n" }
}
