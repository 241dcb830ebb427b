// Runs the real main after the journal or the register has been replaced by an old copy, or by one
// from another folder.
import server/scenarios { CommandResult, becomes_true, remove_file, run_command, start_command }
import ./backups { Backup, Kept, back_up }
import ./commands { december, refusal, with_december_invoice, with_empty_folder }
import ./samples { credit_line, invoice_line, reversal_line }

test "a journal that's older than the register stops the worker" with scenarios {
  with_empty_folder(() => {
    expect run_command("issue books", input: invoice_line("a")).exit_code == 0
    for ending in ["0", "1", "end"] { remove_file("books/journal.{ending}") }

    stale = run_command("issue books", input: invoice_line("b") + invoice_line("a"))
    expect stale.exit_code == 3 and stale.stdout == ""
    expect stale.stderr.contains("the journal lacks the register's TLN-2027-00001")
  })
}

test "an old journal doesn't bill or credit again in the new year's series" with scenarios {
  with_empty_folder(() => {
    _ = run_command("issue books --today 2026-12-30", input: invoice_line("a"))
    old_journal = back_up(:journal)
    lines = invoice_line("b") + credit_line("x", "a", "100")
    expect run_command("issue books --today 2026-12-31", input: lines).exit_code == 0

    old_journal.restore()
    stale = run_command("issue books --today 2027-01-02", input: lines)
    expect stale.stdout == "" and stale.exit_code == 3
  })
}

test "after a run on an old journal, the current one still works for every office" with scenarios {
  with_empty_folder(() => {
    _ = run_command("issue books", input: invoice_line("a"))
    old_journal = back_up(:journal)
    _ = run_command("issue books", input: invoice_line("b"))
    current_journal = back_up(:journal)

    old_journal.restore()
    _ = run_command("issue books", input: invoice_line("c", office: "TRT"))
    current_journal.restore()
    expect run_command("issue books", input: invoice_line("d", office: "TRT"))
      == CommandResult { stdout: "issued TRT-2027-00001, invoice d, 124.00 EUR\n" }
  })
}

test "a register that has lost an invoice isn't sent its credit note" with scenarios {
  with_empty_folder(() => {
    no_register = back_up(:register)
    _ = run_command("issue books", input: invoice_line("a"))

    no_register.restore()
    ran = run_command("issue books", input: credit_line("x", "a", "5"))
    expect ran.stdout == "" and ran.exit_code == 3
  })
}

test "nothing is closed if the journal or the register is an old copy" with scenarios {
  kept = each(Kept.all)
  with_december_invoice(() => {
    backup = back_up(kept)
    _ = run_command("issue books", input: invoice_line("a", office: "TRT"))
    backup.restore()
    stale = run_command("close books TLN 2026-12")
    expect stale.exit_code == 3 and stale.stdout == ""
    expect stale.stderr.ends_with("is the {kept.name} an old copy?\n")
    expect run_command("vat books TLN 2026-12") == december("open")
  })
}

// Neither `issue` nor `close` may do anything with that register. Both go ahead with the current
// one.
fn check_stops(wrong: Backup, message: Str) {
  (current, journal) = (back_up(:register), run_command("journal books"))
  wrong.restore()
  stopped = refusal(3, message)
  expect run_command("issue books", input: reversal_line("r", "i0") + "not a draft\n") == stopped
  expect run_command("close books TLN 2026-12") == stopped
  expect run_command("journal books") == journal
  expect run_command("vat books TLN 2026-12").stdout.starts_with("TLN 2026-12: open\n")

  current.restore()
  expect run_command("issue books", input: invoice_line("new")).exit_code == 0
  expect run_command("close books TLN 2026-12").exit_code == 0
}

test "a register from the middle of a batch stops issue and close" with scenarios {
  with_empty_folder(() => {
    // With this seed, the register records 00002, 00003 and 00006, and stays silent.
    six = List.filled_by(6, at => invoice_line("i{at}")).join("")
    worker = start_command("issue books --silence 50 --seed 27", piped_input: six)
    expect becomes_true(1m, () => worker.stderr().contains("asking what it recorded"))
    partial = back_up(:register)
    expect worker.wait_for_exit(1m) == 0

    check_stops(
      partial,
      "the register lacks the journal's TLN-2027-00001; is the register an old copy?",
    )
  })
}

test "a register that has another outcome for a number stops issue and close" with scenarios {
  (in_trial, for_real) = each(("--refuse Mari", ""), ("", "--refuse Mari"))
  with_empty_folder(() => {
    _ = run_command("issue books", input: invoice_line("first"))
    start = [back_up(:journal), back_up(:register)]
    _ = run_command("issue books {in_trial}", input: invoice_line("i0"))
    trial = back_up(:register)
    for backup in start { backup.restore() }
    _ = run_command("issue books {for_real}", input: invoice_line("i0"))

    check_stops(
      trial,
      "the register and the journal have different outcomes for TLN-2027-00002; "
        + "is one from another copy of the folder?",
    )
  })
}
