// Sends the real main invoices whose ids are in use, and credit notes that name those ids.
import server/scenarios { CommandResult, run_command }
import ./commands { with_empty_folder }
import ./samples { credit_line, deed, reversal_line }

fn credit(id: Str, invoice_id: Str, price: Str) -> Text {
  credit_line(id, invoice_id, price, "TLN1")
}

fn reversal(id: Str, invoice_id: Str) -> Text { reversal_line(id, invoice_id, "TLN1") }

fn maris_17() -> Text { deed("17", "2026-03-05", "500", "Mari Tamm") }

fn peeters_17() -> Text { deed("17", "2027-01-05", "100", "Peeter Kask") }

// The folder `books` starts with the invoices 17, 18 and 19 of 2026, and a credit note on 18.
fn with_last_year(scene: fn()) {
  with_empty_folder(() => {
    lines = maris_17()
      + deed("18", "2026-03-05", "200", "Jaan Mets")
      + deed("19", "2026-03-05", "40", "Anu Lepp")
      + credit("c1", "18", "50")
    ran = run_command("issue books --today 2026-03-05", input: lines)
    expect ran.exit_code == 0 and ran.stdout == """
      issued TLN1-2026-00001, invoice 17, 620.00 EUR
      issued TLN1-2026-00002, invoice 18, 248.00 EUR
      issued TLN1-2026-00003, invoice 19, 49.60 EUR
      issued TLN1-2026-00004, credit note c1, 62.00 EUR

      """
    scene()
  })
}

fn issue(lines: [Text], options: Str = "") -> CommandResult {
  run_command("issue books --today 2027-01-09 {options}", input: lines.join(""))
}

fn printed(exit_code: Int, lines: [Text]) -> CommandResult {
  CommandResult { exit_code, stdout: lines.join("\n") + "\n" }
}

fn in_use(line: Int, number: Str) -> Text {
  "rejected line {line}: a different draft with this id has the number {number}"
}

fn unclear(line: Int, id: Str) -> Text {
  "rejected line {line}: two different invoices have the id {id}, so it isn't clear which to credit"
}

test "after an invoice is rejected for its id, the one that has the id isn't credited"
    with scenarios {
  with_last_year(() => {
    notes = [reversal("r17", "17"), credit("c17", "17", "30"), credit("c18", "17", "600")]
    expect issue([peeters_17()] + notes) == printed(1, [
      in_use(1, "TLN1-2026-00001"),
      unclear(2, "17"),
      unclear(3, "17"),
      unclear(4, "17"),
    ])

    // The next run knows nothing of it, and an invoice that's only repeated casts no doubt.
    expect issue([maris_17(), reversal("r17", "17")], "--delay 200ms") == printed(0, [
      "skipped line 1: it repeats TLN1-2026-00001",
      "issued TLN1-2027-00001, credit note r17, 620.00 EUR",
    ])
  })
}

test "a credit note on a reused id is told first if it's a repeat, or its own id is in use"
    with scenarios {
  with_last_year(() => {
    expect issue([
      deed("18", "2027-01-05", "80", "Liis Saar"),
      credit("c1", "18", "50"),
      reversal("r18", "18"),
      reversal("c1", "18"),
    ])
      == printed(1, [
        in_use(1, "TLN1-2026-00002"),
        "skipped line 2: it repeats TLN1-2026-00004",
        unclear(3, "18"),
        in_use(4, "TLN1-2026-00004"),
      ])

    expect issue([reversal("r18", "18")])
      == printed(1, ["rejected line 1: its invoice has only 150.00 left to credit, before VAT"])
  })
}

test "a reused id stops no credit note on another id, or in another office" with scenarios {
  with_last_year(() => {
    expect issue([peeters_17(), reversal("r19", "19")], "--delay 200ms") == printed(1, [
      in_use(1, "TLN1-2026-00001"),
      "issued TLN1-2027-00001, credit note r19, 49.60 EUR",
    ])

    in_tartu = [
      deed("17", "2027-01-05", "10", "Kati Oja", "TRT2"),
      reversal_line("r17", "17", "TRT2"),
    ]
    expect issue([peeters_17()] + in_tartu, "--delay 200ms") == printed(1, [
      in_use(1, "TLN1-2026-00001"),
      "issued TRT2-2027-00001, invoice 17, 12.40 EUR",
      "issued TRT2-2027-00002, credit note r17, 12.40 EUR",
    ])
  })
}

test "a credit note that comes before its invoice's id is reused is issued, even if it waits"
    with scenarios {
  with_last_year(() => {
    lines = [
      credit("early", "20", "1"),
      deed("20", "2027-01-05", "10", "Mari Tamm"),
      credit("between", "20", "2"),
      deed("20", "2027-01-05", "10", "Peeter Kask"),
      credit("late", "20", "3"),
      deed("20", "2027-01-05", "10", "Liis Saar"),
    ]
    expect issue(lines, "--batch {each(1, 100)}").stdout.lines().sorted() == [
      "issued TLN1-2027-00001, invoice 20, 12.40 EUR",
      "issued TLN1-2027-00002, credit note early, 1.24 EUR",
      "issued TLN1-2027-00003, credit note between, 2.48 EUR",
      in_use(4, "TLN1-2027-00001"),
      unclear(5, "20"),
      in_use(6, "TLN1-2027-00001"),
    ]
  })
}

test "an invoice with a reused id and another fault too stops no credit note" with scenarios {
  faulty = each(
    deed("17", "2027-01-10", "100", "Peeter Kask"),
    deed("17", "2023-12-31", "100", "Peeter Kask"),
    deed("17", "2027-01-05", "0", "Peeter Kask"),
    deed("17", "2027-01-05", "100", "\u{200b}"),
  )
  with_last_year(() => {
    expect issue([faulty, reversal("r17", "17")]).stdout.lines()[1..]
      == ["issued TLN1-2027-00001, credit note r17, 620.00 EUR"]
  })
}

test "a credit note on a reused id is told first of a fault in its own fields" with scenarios {
  with_last_year(() => {
    blank = reversal_line("r17", "17", "TLN1", reason: "\u{200b}")
    expect issue([peeters_17(), blank, credit("c17", "17", "0")]).stdout.lines().sorted() == [
      in_use(1, "TLN1-2026-00001"),
      `rejected line 2: "reason": must not be blank`,
      "rejected line 3: its items add up to nothing",
    ]
  })
}
