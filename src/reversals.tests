// Reverses invoices with the real main, on a simulated machine.
import server/scenarios { CommandResult, run_command }
import ./commands { with_empty_folder }
import ./samples { credit_line, invoice_line, reversal_line }

fn reversal(id: Str, invoice_id: Str, reason: Str = "Wrong client") -> Text {
  reversal_line(id, invoice_id, "TLN1", reason)
}

test "a reversal is issued, repeated, declared and printed as a credit note is" with scenarios {
  with_empty_folder(() => {
    a1 = `{"type":"invoice","office":"TLN1","id":"a1","client":"Mari Tamm","service_date":"2025-06-30","items":[{"description":"Deed of sale","price":319.5},{"description":"Copy","price":3.69,"quantity":2}]}`
    a2 = `{"type":"invoice","office":"TLN1","id":"a2","client":"Liis Saar","service_date":"2026-12-09","items":[{"description":"Power of attorney","price":32.55}]}`
    r1 = reversal("r1", "a2")
    first = run_command("issue books --today 2026-12-10", input: "{r1}{a1}\n{a2}\n")
    expect first.exit_code == 0 and first.stdout == """
      issued TLN1-2026-00001, invoice a1, 398.79 EUR
      issued TLN1-2026-00002, invoice a2, 40.36 EUR
      issued TLN1-2026-00003, credit note r1, 40.36 EUR

      """

    december = """
      TLN1 2026-12: closed
      TLN1-2026-00002, 24%, net 32.55, VAT 7.81
      TLN1-2026-00003, 24%, net -32.55, VAT -7.81
      at 24%: net 0.00, VAT 0.00
      total: net 0.00, VAT 0.00

      """
    expect run_command("close books TLN1 2026-12 --today 2027-01-05")
      == CommandResult { stdout: december }

    refused = run_command(
      "issue books --today 2027-01-07 --refuse 'Mari Tamm'",
      input: reversal("r2", "a1", "Deed not signed"),
    )
    expect refused == CommandResult {
      exit_code: 1,
      stdout: "cancelled TLN1-2027-00001, credit note r2: the register refused it: it doesn't know the client Mari Tamm\n",
    }

    r3 = reversal("r3", "a1", "Deed not signed")
    expect run_command("issue books --today 2027-01-08", input: r3)
      == CommandResult { stdout: "issued TLN1-2027-00002, credit note r3, 398.79 EUR\n" }
    expect run_command("issue books --today 2027-01-09", input: r1 + r3) == CommandResult {
      stdout: "skipped line 1: it repeats TLN1-2026-00003\n"
        + "skipped line 2: it repeats TLN1-2027-00002\n",
    }

    same_sum = credit_line("r1", "a2", "32.55", "TLN1", "Wrong client", "Power of attorney")
    rejected = run_command(
      "issue books --today 2027-01-09",
      input: same_sum + reversal("r4", "r1", "Sent in error") + reversal("r5", "a9"),
    )
    expect rejected.exit_code == 1 and rejected.stdout == """
      rejected line 1: a different draft with this id has the number TLN1-2026-00003
      rejected line 2: it credits TLN1-2026-00003, which isn't an invoice
      rejected line 3: its office has no invoice with the id a9

      """

    january = """
      TLN1 2027-01: open
      TLN1-2027-00002, 22%, net -326.88, VAT -71.91
      at 22%: net -326.88, VAT -71.91
      total: net -326.88, VAT -71.91

      """
    expect run_command("vat books TLN1 2027-01") == CommandResult { stdout: january }
    expect run_command("vat books TLN1 2026-12") == CommandResult { stdout: december }

    journal = """
      Series TLN1-2026, in euros
      Number           Date        Document        Client        Net    VAT   Total  Running total  Note
      TLN1-2026-00001  2026-12-10  invoice a1      Mari Tamm  326.88  71.91  398.79         398.79
      TLN1-2026-00002  2026-12-10  invoice a2      Liis Saar   32.55   7.81   40.36         439.15
      TLN1-2026-00003  2026-12-10  credit note r1  Liis Saar  -32.55  -7.81  -40.36         398.79  credits TLN1-2026-00002: Wrong client
      Total                                                   326.88  71.91  398.79

      Series TLN1-2027, in euros
      Number           Date        Document        Client         Net     VAT    Total  Running total  Note
      TLN1-2027-00001  2027-01-07  credit note r2  Mari Tamm                                     0.00  CANCELLED: the register refused it: it doesn't know the client Mari Tamm
      TLN1-2027-00002  2027-01-08  credit note r3  Mari Tamm  -326.88  -71.91  -398.79        -398.79  credits TLN1-2026-00001: Deed not signed
      Total                                                   -326.88  -71.91  -398.79

      """
    expect run_command("journal books") == CommandResult { stdout: journal }
  })
}

test "a partly credited invoice isn't reversed, and a credit note for the rest clears it"
    with scenarios {
  with_empty_folder(() => {
    lines = invoice_line("a", "0.04") + credit_line("x", "a", "0.02") + reversal_line("r", "a")
    ran = run_command("issue books --batch {each(1, 100)}", input: lines)
    expect ran.exit_code == 1 and ran.stdout == """
      issued TLN-2027-00001, invoice a, 0.05 EUR
      issued TLN-2027-00002, credit note x, 0.03 EUR
      rejected line 3: its invoice has only 0.02 left to credit, before VAT

      """
    expect run_command("issue books", input: credit_line("r", "a", "0.02"))
      == CommandResult { stdout: "issued TLN-2027-00003, credit note r, 0.02 EUR\n" }
  })
}
