// Runs the real main with a register that has each series' last number, but differs from the
// journal.
import server/scenarios { CommandResult, becomes_true, run_command, start_command }
import ./backups { Backup, back_up }
import ./main
import ./samples { invoice_line, reversal_line }

// Neither `issue` nor `close` may do anything with that register. Both go ahead with the current
// one.
fn check_stops(wrong: Backup, message: Str) {
  (current, journal) = (back_up(:register), run_command("journal books"))
  wrong.restore()
  stopped = CommandResult { exit_code: 3, stderr: "docnum: {message}\n" }
  expect run_command("issue books", input: reversal_line("r", "i0") + "not a draft\n") == stopped
  expect run_command("close books TLN 2026-12") == stopped
  expect run_command("journal books") == journal
  expect run_command("vat books TLN 2026-12").stdout.starts_with("TLN 2026-12: open\n")

  current.restore()
  expect run_command("issue books", input: invoice_line("new")).exit_code == 0
  expect run_command("close books TLN 2026-12").exit_code == 0
}

test "a register from the middle of a batch stops issue and close" with scenarios {
  scenarios.run(main.main, autostart: false, () => {
    // With this seed, the register records 00002, 00003 and 00006, and stays silent.
    six = List.filled_by(6, at => invoice_line("i{at}")).join("")
    worker = start_command("issue books --silence 50 --seed 27", piped_input: six)
    expect becomes_true(1m, () => worker.stderr().contains("asking what it recorded"))
    partial = back_up(:register)
    expect worker.wait_for_exit(1m) == 0

    check_stops(
      partial,
      "the register lacks the journal's TLN-2027-00001; is the register an old copy?",
    )
  })
}

test "so does one that has cancelled an issued number, or issued a cancelled one" with scenarios {
  (in_trial, for_real) = each(("--refuse Mari", ""), ("", "--refuse Mari"))
  scenarios.run(main.main, autostart: false, () => {
    _ = run_command("issue books", input: invoice_line("first"))
    start = [back_up(:journal), back_up(:register)]
    _ = run_command("issue books {in_trial}", input: invoice_line("i0"))
    trial = back_up(:register)
    for backup in start { backup.restore() }
    _ = run_command("issue books {for_real}", input: invoice_line("i0"))

    check_stops(
      trial,
      "the register and the journal have different outcomes for TLN-2027-00002; "
        + "is one from another copy of the folder?",
    )
  })
}
