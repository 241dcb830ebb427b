// Runs `journal` and `vat` beside a worker, on a simulated machine.
import server/scenarios { becomes_true, check_concurrent, power_loss, start_command }
import ./main
import ./samples { invoice_line }

// The folder `books` starts with one invoice. If its worker was killed, the next copies the journal
// from one of its files to the other.
fn with_invoice(was_killed: Bool, scene: fn()) {
  scenarios.run(main.main, autostart: false, () => {
    worker = start_command("issue books")
    worker.type_text(invoice_line("a"))
    expect becomes_true(5s, () => worker.stdout().contains("issued"))
    if was_killed { power_loss() } else { worker.close_input() }
    _ = worker.wait_for_exit(5s)
    scene()
  })
}

test "vat prints if a worker starts while it's reading" with scenarios {
  with_invoice(true, () => {
    check_concurrent("vat books TLN 2026-12", "issue books", reads: ["journal books"])
  })
}
