// These tests run the real main on a simulated machine, whose date is 2027-03-01.
import tasks
import server/scenarios { CommandResult, power_loss, run_command }
import ./commands { refusal, start_worker }
import ./samples { credit_line, deed, invoice_line, reversal_line }

fn with_tool(scene: fn()) {
  lines = credit_line("x", "a", "40") + invoice_line("a") + invoice_line("b", client: "Nobody")
  scenarios.run(main, autostart: false, files: [("drafts", lines)], scene)
}

test "drafts are issued once, and the series goes on in the next run" with scenarios {
  with_tool(() => {
    expect run_command("issue books drafts") == CommandResult {
      stdout: "issued TLN-2027-00001, invoice a, 124.00 EUR\n"
        + "issued TLN-2027-00002, invoice b, 124.00 EUR\n"
        + "issued TLN-2027-00003, credit note x, 49.60 EUR\n",
      stderr: "journal: journal wasn't in books, so a new empty one was created there\n"
        + "journal: register wasn't in books, so a new empty one was created there\n",
    }

    expect run_command("issue books", input: invoice_line("a") + invoice_line("c"))
      == CommandResult {
        stdout: "skipped line 1: it repeats TLN-2027-00001\n"
          + "issued TLN-2027-00004, invoice c, 124.00 EUR\n",
      }
  })
}

test "a rejection or a cancellation exits with 1, even when it's repeated" with scenarios {
  with_tool(() => {
    expect run_command("issue books", input: invoice_line("a", "0"))
      == CommandResult { exit_code: 1, stdout: "rejected line 1: its items add up to nothing\n" }
    expect run_command("issue books --refuse Mari", input: invoice_line("a")) == CommandResult {
      exit_code: 1,
      stdout: "cancelled TLN-2027-00001, invoice a: the register refused it: it doesn't know the client Mari\n",
    }

    expect run_command("issue books", input: invoice_line("a")) == CommandResult {
      exit_code: 1,
      stdout: "skipped line 1: it repeats TLN-2027-00001, which was cancelled\n",
    }
  })
}

test "a register that stays silent exits with 3, and the next run settles its numbers"
    with scenarios {
  with_tool(() => {
    // With this seed, it answers only the opening question.
    silent = run_command("issue books --silence 50 --seed 2 --tries 2", input: invoice_line("a"))
    expect silent.exit_code == 3 and silent.stdout == ""
    expect silent.stderr.ends_with(
      "docnum: the register hasn't confirmed TLN-2027-00001; run again with the same drafts\n"
    )
    expect run_command("issue books")
      == CommandResult { stdout: "issued TLN-2027-00001, invoice a, 124.00 EUR\n" }
  })
}

test "a register that's silent from the start exits with 3, and no number is used" with scenarios {
  with_tool(() => {
    silent = run_command("issue books --silence 100 --tries 2", input: invoice_line("a"))
    expect silent.exit_code == 3 and silent.stdout == ""
    expect silent.stderr.ends_with(
      "docnum: the register doesn't answer; run again with the same drafts\n"
    )
    expect run_command("journal books") == CommandResult {}
  })
}

test "a bad option or a missing file exits with 2" with scenarios {
  with_tool(() => {
    expect run_command(
      "issue books drafts {each("--batch 0", "--timeout 0s", "--silence 101")}"
    ).exit_code == 2
    expect run_command("issue books missing")
      == CommandResult { exit_code: 2, stderr: "docnum: \"missing\": no such file or folder\n" }
  })
}

test "the journal shows what was issued, and a folder without one is an error" with scenarios {
  with_tool(() => {
    expect run_command("journal books")
      == CommandResult { exit_code: 2, stderr: "docnum: there's no journal in that folder\n" }
    expect run_command("issue books drafts --refuse Nobody --silence 50").exit_code == 1
    expect run_command("journal books").stdout == """
      Series TLN-2027, in euros
      Number          Date        Document       Client     Net    VAT   Total  Running total  Note
      TLN-2027-00001  2027-03-01  invoice a      Mari    100.00  24.00  124.00         124.00
      TLN-2027-00002  2027-03-01  invoice b      Nobody                                124.00  CANCELLED: the register refused it: it doesn't know the client Nobody
      TLN-2027-00003  2027-03-01  credit note x  Mari    -40.00  -9.60  -49.60          74.40  credits TLN-2027-00001: Overcharged
      Total                                               60.00  14.40   74.40

      """
  })
}

// Returns each number in the printed journal, with its draft's id and whether it was cancelled.
fn printed_numbers() -> List<Text> {
  rows = run_command("journal books").stdout
  expect not rows.contains("PENDING")
  rows.lines().filter(row => row.starts_with("TLN-")).map(row => {
    id = row.words().first_where(word => word.size == 1) else "?"
    "{row.cut(' ').0} {id}{if row.contains("CANCELLED") { " cancelled" } else { "" }}"
  })
}

const all_three: List<Text> = ["TLN-2027-00001 a", "TLN-2027-00002 b cancelled", "TLN-2027-00003 x"]

test "after a kill, a power cut or a bad disk, running again completes the series" with scenarios {
  set_time_limit(120s)
  with_tool(() => {
    command = "issue books drafts --refuse Nobody --silence 40"
    first = simulate(() => run_command(command))
    second = run_command(command)
    expect second.exit_code == 1
    power_loss()
    expect printed_numbers() == all_three

    // What the first run said was issued had been saved, so the second doesn't issue it again.
    for line in first.stdout.lines() {
      if line.starts_with("issued") { expect not second.stdout.contains(line) }
    }
  })
}

test "a second worker is kept out, but the journal can be read meanwhile" with scenarios {
  with_tool(() => {
    first = start_worker(invoice_line("a"))
    second = run_command("issue books", input: invoice_line("b"))
    expect second.exit_code == 2 and second.stdout == ""
    expect printed_numbers() == ["TLN-2027-00001 a"]

    first.close_input()
    expect first.wait_for_exit(5s) == 0
  })
}

test "workers that start together never share a number" with scenarios {
  set_time_limit(120s)
  with_tool(() => {
    command = "issue books drafts --refuse Nobody"
    runs = simulate(only: [], () => tasks.map_index(3, _ => run_command(command)))
    expect runs.sum(run => run.stdout.count("issued")) == 2
    expect printed_numbers() == all_three
  })
}

test "an id that's pasted with something invisible doesn't bill or credit again" with scenarios {
  with_tool(() => {
    expect run_command("issue books", input: invoice_line("a1")).stdout
      == "issued TLN-2027-00001, invoice a1, 124.00 EUR\n"

    ids = ["a1 ", " a1", `a1\u00a0`, `a\u200b1`, `\ufeffa1`, `a\u00a01`]
    lines = ids.list().map(id => invoice_line(id)) + [credit_line("c1 ", "a1", "100")]
    reason = `"id": must not have invisible characters, or a space at either end`
    expect run_command("issue books", input: lines.join("")) == CommandResult {
      exit_code: 1,
      stdout: List.filled_by(7, at => "rejected line {at + 1}: {reason}\n").join(""),
    }

    // Other ids are compared exactly, and the rejections have used no number.
    others = invoice_line("a 1") + invoice_line("A1") + credit_line("c1", "a1", "100")
    expect run_command("issue books", input: others) == CommandResult {
      stdout: "issued TLN-2027-00002, invoice a 1, 124.00 EUR\n"
        + "issued TLN-2027-00003, invoice A1, 124.00 EUR\n"
        + "issued TLN-2027-00004, credit note c1, 124.00 EUR\n",
    }
  })
}

test "a mistyped service year isn't billed at that year's rate" with scenarios {
  with_tool(() => {
    command = "issue books --today 2027-01-08"
    mistyped = invoice_line("a1", service_date: "2006-12-30")
      + invoice_line("a2", service_date: "0027-01-05")
      + invoice_line("a3", service_date: "2023-12-31")
    rejected = run_command(command, input: mistyped)
    expect rejected.exit_code == 1
    expect rejected.stdout
      == List
        .filled_by(3, at => "rejected line {at + 1}: its service date is before 2024\n")
        .join("")

    corrected = invoice_line("a1", service_date: "2026-12-30")
      + invoice_line("a3", service_date: "2024-01-01")
    expect run_command(command, input: corrected) == CommandResult {
      stdout: "issued TLN-2027-00001, invoice a1, 124.00 EUR\n"
        + "issued TLN-2027-00002, invoice a3, 122.00 EUR\n",
    }
  })
}

test "an invoice whose service has since become too old is a repeat, and can be credited"
    with scenarios {
  with_tool(() => {
    line = invoice_line("a1", service_date: "2023-01-01")
    expect run_command("issue books --today 2026-12-31", input: line).stdout
      == "issued TLN-2026-00001, invoice a1, 120.00 EUR\n"
    expect run_command(
      "issue books --today 2027-01-01",
      input: line + credit_line("c1", "a1", "50"),
    )
      == CommandResult {
        stdout: "skipped line 1: it repeats TLN-2026-00001\n"
          + "issued TLN-2027-00001, credit note c1, 60.00 EUR\n",
      }
  })
}

test "a line with a fault of its own is told of that fault, and a blank one is only counted"
    with scenarios {
  with_tool(() => {
    lines = [
      deed("a1 ", "2027-01-05", "10", client: `\u200b`),
      "\n",
      deed("a2", "2027-01-05", `10,"quantiy":2`),
      deed("a3", "2027-01-05", "10.005"),
      credit_line("c1", "a9", "0", "TLN1"),
      reversal_line("r1", "a9", "TLN1", reason: `\u200b`),
    ]
    ran = run_command("issue books --today 2027-01-08", input: lines.join(""))
    expect ran.exit_code == 1 and ran.stdout == """
      rejected line 1: "client": must not be blank
      rejected line 3: "items[0]": quantiy isn't allowed here. Did you mean quantity?
      rejected line 4: "items[0].price": must have at most 2 digits after the point
      rejected line 5: its items add up to nothing
      rejected line 6: "reason": must not be blank

      """
  })
}

fn copies_not_made(id: Str, invoice_id: Str, price: Str) -> Text {
  credit_line(id, invoice_id, price, "TLN1", reason: "Copies not made")
}

test "a series stays whole through a refusal, silences and a stop, and each command says so"
    with scenarios {
  with_tool(() => {
    refused = deed("a1", "2027-01-05", "23", "Nobody")
    first = run_command(
      "issue books --today 2027-01-08 --refuse Nobody --silence 40 --seed 27 --timeout 200ms",
      input: copies_not_made("c1", "a2", "32.25")
        + refused
        + deed("a2", "2025-06-30", "64.5", "Liis Saar")
        + copies_not_made("c2", "a2", "32.25"),
    )
    expect first.exit_code == 1 and first.stderr.contains("asking what it recorded")
    expect first.stdout == """
      cancelled TLN1-2027-00001, invoice a1: the register refused it: it doesn't know the client Nobody
      issued TLN1-2027-00002, invoice a2, 78.69 EUR
      issued TLN1-2027-00003, credit note c1, 39.34 EUR
      issued TLN1-2027-00004, credit note c2, 39.35 EUR

      """

    too_late = refused + copies_not_made("c3", "a1", "5") + copies_not_made("c4", "a2", "0.01")
    expect run_command("issue books --today 2027-01-08", input: too_late) == CommandResult {
      exit_code: 1,
      stdout: "skipped line 1: it repeats TLN1-2027-00001, which was cancelled\n"
        + "rejected line 2: its invoice TLN1-2027-00001 was cancelled\n"
        + "rejected line 3: its invoice has only 0.00 left to credit, before VAT\n",
    }

    // With this seed, the register answers only the opening question.
    heirs =
      "The heirs of Mari Tamm: Jaan Tamm, Liis Saar, Peeter Kask, Anu Lepp, Kati Oja and Juhan Mets"
    stopped = run_command(
      "issue books --today 2027-01-06 --silence 50 --seed 2 --tries 2",
      input: deed("a3", "2027-01-05", "100", heirs),
    )
    expect stopped.exit_code == 3 and stopped.stdout == ""
    expect stopped.stderr.contains("hasn't confirmed TLN1-2027-00005")

    journal = """
      Series TLN1-2027, in euros
      Number           Date        Document        Client                                                                               Net    VAT   Total  Running total  Note
      TLN1-2027-00001  2027-01-08  invoice a1      Nobody                                                                                                            0.00  CANCELLED: the register refused it: it doesn't know the client Nobody
      TLN1-2027-00002  2027-01-08  invoice a2      Liis Saar                                                                          64.50  14.19   78.69          78.69
      TLN1-2027-00003  2027-01-08  credit note c1  Liis Saar                                                                         -32.25  -7.09  -39.34          39.35  credits TLN1-2027-00002: Copies not made
      TLN1-2027-00004  2027-01-08  credit note c2  Liis Saar                                                                         -32.25  -7.10  -39.35           0.00  credits TLN1-2027-00002: Copies not made
      TLN1-2027-00005  2027-01-08  invoice a3      The heirs of Mari Tamm: Jaan Tamm, Liis Saar, Peeter Kask, Anu Lepp, Kati Oja a…                                  0.00  PENDING: the register hasn't confirmed it; in full: The heirs of Mari Tamm: Jaan Tamm, Liis Saar, Peeter Kask, Anu Lepp, Kati Oja and Juhan Mets
      Total                                                                                                                            0.00   0.00    0.00

      """
    expect run_command("journal books") == CommandResult { stdout: journal }

    expect run_command("close books TLN1 2027-01 --today 2027-02-01")
      == refusal(1, "TLN1-2027-00005 is pending; running `issue` settles it")
    silent = run_command(
      "close books TLN1 2026-12 --today 2027-02-01 --silence 100 --tries 2 --timeout 100ms"
    )
    expect silent.exit_code == 3 and silent.stdout == ""
    expect silent.stderr.ends_with("docnum: the register doesn't answer, so nothing was closed\n")

    expect run_command("issue books --today 2027-02-01")
      == CommandResult { stdout: "issued TLN1-2027-00005, invoice a3, 124.00 EUR\n" }
  })
}
