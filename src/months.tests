// Runs the commands for a month's VAT on a simulated machine, whose date is 2027-03-01.
import server/scenarios {
  CommandResult, check_all_or_nothing, check_concurrent, power_loss, run_command,
}
import ./backups { all_files }
import ./commands { december, refusal, start_worker, with_december_invoice, with_empty_folder }
import ./samples { credit_line, deed, invoice_line }

test "vat changes no file, and works while a worker keeps close out" with scenarios {
  with_december_invoice(() => {
    files = all_files()
    expect run_command("vat books TLN 2026-12") == december("open")
    expect all_files() == files

    worker = start_worker(invoice_line("a", office: "TRT"))
    closed = run_command("close books TLN 2026-12")
    expect closed.exit_code == 2 and closed.stdout == "" and closed.stderr != ""
    expect run_command("vat books TLN 2026-12") == december("open")

    worker.close_input()
    expect worker.wait_for_exit(5s) == 0
  })
}

test "a bad month, office or folder exits with 2, and creates nothing" with scenarios {
  command = each("vat", "close")
  with_december_invoice(() => {
    files = all_files()
    for month in ["2026-13", "2026-00", "2026-1", "2026-12-01", "12"] {
      ran = run_command("{command} books TLN {month}")
      expect ran.exit_code == 2 and ran.stdout == "" and ran.stderr.contains("MONTH")
    }

    expect run_command("{command} books TRT 2026-12")
      == refusal(2, "TRT has no numbers in that folder")
    for folder in ["missing", "."] {
      expect run_command("{command} {folder} TLN 2026-12")
        == refusal(2, "there's no journal in that folder")
    }

    expect all_files() == files
  })
}

test "a month that has ended is closed with all before it, for that office alone" with scenarios {
  with_december_invoice(() => {
    _ = run_command("issue books", input: invoice_line("a", office: "TRT"))
    journal = run_command("journal books")
    for today in ["2025-12-31", "2026-12-31"] {
      expect run_command("close books TLN 2026-12 --today {today}")
        == refusal(1, "2026-12 hasn't ended")
    }

    expect run_command("vat books TLN 2026-12") == december("open")
    expect run_command("close books TLN 2027-03") == refusal(1, "2027-03 hasn't ended")
    expect run_command("close books TLN 2027-02")
      == CommandResult { stdout: "TLN 2027-02: closed\ntotal: net 0.00, VAT 0.00\n" }
    expect run_command("vat books TLN 2026-12") == december("closed")
    expect run_command("vat books TRT 2026-12").stdout.starts_with("TRT 2026-12: open\n")
    expect run_command("journal books") == journal
  })
}

test "closing a closed month just prints it" with scenarios {
  with_december_invoice(() => {
    for options in ["--today 2027-01-01", "--today 2026-12-31", "--silence 100"] {
      expect run_command("close books TLN 2026-12 {options}") == december("closed")
    }
  })
}

test "a worker keeps close out even if the month is closed already" with scenarios {
  with_december_invoice(() => {
    expect run_command("close books TLN 2026-12") == december("closed")
    worker = start_worker(invoice_line("b"))
    again = run_command("close books TLN 2026-12")
    expect again.exit_code == 2 and again.stdout == ""

    worker.close_input()
    expect worker.wait_for_exit(5s) == 0
  })
}

test "a pending number stops only the closings that would hold it, until it's settled"
    with scenarios {
  with_december_invoice(() => {
    // With this seed, the register answers only the opening question.
    line = invoice_line("b", service_date: "2027-01-31")
    expect run_command("issue books --silence 50 --seed 2 --tries 2", input: line).exit_code == 3
    for month in ["2027-01", "2027-02"] {
      expect run_command("close books TLN {month}")
        == refusal(1, "TLN-2027-00001 is pending; running `issue` settles it")
    }

    expect run_command("close books TLN 2026-12") == december("closed")
    expect run_command("vat books TLN 2027-01").stdout
      == "TLN 2027-01: open\nTLN-2027-00001, pending\ntotal: net 0.00, VAT 0.00\n"
    expect run_command("issue books").exit_code == 0
    expect run_command("close books TLN 2027-02").exit_code == 0
  })
}

test "nothing is closed if the register is silent" with scenarios {
  with_december_invoice(() => {
    silent = run_command(
      "close books TLN 2026-12 --silence 100 --tries 2 --timeout 5s --delay 0s --seed 1"
    )
    expect silent.exit_code == 3 and silent.stdout == "" and silent.stderr.count("no answer") == 2
    expect silent.stderr.ends_with("docnum: the register doesn't answer, so nothing was closed\n")
    expect run_command("vat books TLN 2026-12") == december("open")
  })
}

test "a declared month stays as it was, and what comes later counts in the next" with scenarios {
  with_empty_folder(() => {
    a1 = deed("a1", "2026-12-29", "100.02")
    first = run_command(
      "issue books --today 2026-12-30 --refuse Nobody",
      input: a1 + deed("a2", "2025-06-30", "200") + deed("a3", "2026-12-29", "70", "Nobody"),
    )
    expect first.exit_code == 1 and first.stdout == """
      issued TLN1-2026-00001, invoice a1, 124.02 EUR
      issued TLN1-2026-00002, invoice a2, 244.00 EUR
      cancelled TLN1-2026-00003, invoice a3: the register refused it: it doesn't know the client Nobody

      """

    in_time = deed("a4", "2026-12-30", "50.02") + deed("a5", "2027-01-04", "300")
    expect run_command("issue books --today 2027-01-04", input: in_time) == CommandResult {
      stdout: "issued TLN1-2027-00001, invoice a4, 62.02 EUR\n"
        + "issued TLN1-2027-00002, invoice a5, 372.00 EUR\n",
    }

    declared = """
      TLN1 2026-12: closed
      TLN1-2026-00001, 24%, net 100.02, VAT 24.00
      TLN1-2027-00001, 24%, net 50.02, VAT 12.00
      at 24%: net 150.04, VAT 36.00
      total: net 150.04, VAT 36.00

      """
    expect run_command("close books TLN1 2026-12 --today 2027-01-20")
      == CommandResult { stdout: declared }

    a6 = deed("a6", "2026-12-31", "80")
    expect run_command("issue books --today 2026-12-31", input: a6 + a1) == CommandResult {
      exit_code: 1,
      stdout: "rejected line 1: its date would be in 2026-12, which is closed\n"
        + "skipped line 2: it repeats TLN1-2026-00001\n",
    }

    later = a6
      + credit_line("c1", "a2", "50", "TLN1")
      + deed("a7", "2026-11-15", "40")
      + credit_line("c2", "a1", "10", "TLN1")
    expect run_command("issue books --today 2027-01-21", input: later) == CommandResult {
      stdout: "issued TLN1-2027-00003, invoice a6, 99.20 EUR\n"
        + "issued TLN1-2027-00004, credit note c1, 61.00 EUR\n"
        + "issued TLN1-2027-00005, invoice a7, 49.60 EUR\n"
        + "issued TLN1-2027-00006, credit note c2, 12.40 EUR\n",
    }

    january = """
      TLN1 2027-01: open
      TLN1-2027-00002, 24%, net 300.00, VAT 72.00
      TLN1-2027-00003, 24%, net 80.00, VAT 19.20, late for 2026-12
      TLN1-2027-00004, 22%, net -50.00, VAT -11.00
      TLN1-2027-00005, 24%, net 40.00, VAT 9.60, late for 2026-11
      TLN1-2027-00006, 24%, net -10.00, VAT -2.40
      at 24%: net 410.00, VAT 98.40
      at 22%: net -50.00, VAT -11.00
      total: net 360.00, VAT 87.40

      """
    expect run_command("close books TLN1 2027-01 --today 2027-01-31")
      == refusal(1, "2027-01 hasn't ended")
    expect run_command("vat books TLN1 2027-01") == CommandResult { stdout: january }
    expect run_command("vat books TLN1 2026-12") == CommandResult { stdout: declared }
  })
}

test "a closing is saved whole or not at all" with scenarios {
  set_time_limit(120s)
  with_december_invoice(() => {
    // A power cut can drop the padding that ends the register's log, so `issue` checks that log.
    check_all_or_nothing(
      "close books TLN 2026-12",
      reads: ["vat books TLN 2026-12", "journal books", "issue books"],
      ignored_files: ["books/register.0", "books/register.1"],
    )
  })
}

test "a month that was printed as closed stays so, even if the closing crashed" with scenarios {
  set_time_limit(120s)
  command = each("vat", "close")
  with_december_invoice(() => {
    first = simulate(() => run_command("close books TLN 2026-12"))
    seen = run_command("{command} books TLN 2026-12")
    power_loss()
    expect run_command("issue books", input: invoice_line("b")).exit_code == 0
    if first.stdout != "" or seen != december("open") {
      expect seen.exit_code == 0 and seen.stdout == december("closed").stdout
      expect run_command("vat books TLN 2026-12") == december("closed")
    }
  })
}

test "vat doesn't show a closing that a power cut can undo" with scenarios {
  with_december_invoice(() => {
    killed = simulate(replay: "crash(Disk.sync, 3)", () => run_command("close books TLN 2026-12"))
    expect killed.stdout == "" and run_command("vat books TLN 2026-12") == december("closed")
    power_loss()
    expect run_command("vat books TLN 2026-12") == december("closed")
  })
}

test "an invoice that's sent during a closing is either in the month or late" with scenarios {
  set_time_limit(120s)
  with_december_invoice(() => {
    check_concurrent(
      "close books TLN 2026-12",
      each("issue books", "close books TLN 2027-01"),
      reads: ["vat books TLN 2026-12", "vat books TLN 2027-01", "vat books TLN 2027-03"],
      busy: ["busy"],
      second_input: invoice_line("b"),
    )
  })
}
