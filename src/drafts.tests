import ./samples { Invisible }

const invoice_line = `{"type":"invoice","office":"TLN1","id":"a","client":"Jüri Õun","service_date":"2027-01-05","items":[{"description":"Deed","price":120.50},{"description":"Copy","price":3.19,"quantity":2}]}`
const credit_line = `{"type":"credit_note","office":"TLN1","id":"b","invoice":"a","reason":"One copy too many","items":[{"description":"Copy","price":3.19}]}`

const reversal_line =
  `{"type":"reversal","office":"TLN1","id":"b","invoice":"a","reason":"Wrong client"}`

test "a draft's items are added up, and a reversal has no fee of its own" {
  expect prepare(invoice_line).net == 126.88
  expect prepare(credit_line).net == 3.19
  expect prepare(reversal_line).net is none
}

// Returns what's wrong with the invoice after a change to its text.
fn problem_after(was: Str, now: Str) -> Text { problem_in(invoice_line.replace(was, now)) }

fn problem_in(line: Str) -> Text {
  prepared = prepare(line) catch problem { return problem.message() }
  prepared.flaw?.message else "nothing"
}

test problem_after {
  "TLN1", "tln1"                                   => `"office": must be capital letters and digits, such as TLN1`
  "Jüri Õun", " "                                  => `"client": must not be blank or have control characters`
  "Jüri Õun", `A\nB`                               => `"client": must not be blank or have control characters`
  "2027-01-05", "2027-02-30"                       => `"service_date": must be a date, such as 2026-01-02`
  "120.50", "-1"                                   => `"items[0].price": must be 0 to 1000000000000000`
  "120.50", "120.505"                              => `"items[0].price": must have at most 2 digits after the point`
  `"quantity":2`, `"quantity":0`                   => `"items[1].quantity": must be at least 1`
  "quantity", "quantiy"                            => `"items[1]": quantiy isn't allowed here. Did you mean quantity?`
  `"invoice"`, `"receipt"`                         => `"type": must be invoice, credit_note or reversal`
  "]}", "]"                                        => `must be JSON, but ends too soon`
  "120.50", "999999999999993.62"                   => "nothing"
  "120.50", "999999999999993.63"                   => "its items add up to more than 1000000000000000.00"
  `"quantity":2`, `"quantity":9223372036854775807` => "its items add up to more than 1000000000000000.00"
}

test "a draft for nothing is refused" {
  expect prepare(credit_line.replace("3.19", "0")) fails Problem.no_amount
  expect prepare(
    credit_line.replace(`{"description":"Copy","price":3.19}`, "")
  ) fails Problem.no_amount
}

fn problem_in_reversal(was: Str, now: Str) -> Text { problem_in(reversal_line.replace(was, now)) }

test problem_in_reversal {
  `"a"`, `"a "`                  => "nothing"
  "}", `,"items":[{"description":"Copy","price":3.19}]}` => `the name at column 83 isn't allowed here`
  "}", `,"items":[]}`            => `the name at column 83 isn't allowed here`
  "}", `,"items":null}`          => `the name at column 83 isn't allowed here`
  "}", `,"client":"Mari"}`       => `the name at column 83 isn't allowed here`
  `"office":"TLN1",`, ""         => `"office": is needed`
  `"id":"b",`, ""                => `"id": is needed`
  `"invoice":"a",`, ""           => `"invoice": is needed`
  `,"reason":"Wrong client"`, "" => `"reason": is needed`
  "reversal", "credit_note"      => `"items": is needed`
}

test "a client that's only a zero-width space is blank" {
  expect problem_after("Jüri Õun", `\u200b`) == `"client": must not be blank`
}

const look_alike = `"id": must not have invisible characters, or a space at either end`

test "each text that a draft supplies needs something visible, and all but an id may be padded" (
  padding: List<Invisible>,
) {
  (line, was): (Str, Str) = each(
    (invoice_line, `"a"`),
    (invoice_line, `"Jüri Õun"`),
    (invoice_line, `"Deed"`),
    (invoice_line, `"Copy"`),
    (credit_line, `"b"`),
    (credit_line, `"One copy too many"`),
    (credit_line, `"Copy"`),
    (reversal_line, `"b"`),
    (reversal_line, `"Wrong client"`),
  )
  blank = padding.map(one => one.text).join("")
  expect problem_in(line.replace(was, "\"{blank}\"")).contains("must not be blank")
  is_padded_id = was is `"a"` | `"b"` and not padding.is_empty()
  expect problem_in(line.replace(was, "\"{blank}Õ{blank}\""))
    == if is_padded_id { look_alike } else { "nothing" }
  expect prepare(line.replace(was, "\"{blank}Õ{blank}\"")).net == prepare(line).net
}

type Gap = List<Invisible> where it.size <= 2

test "an id may have plain spaces inside it, and nothing else that's invisible" (gap: Gap) {
  (line, was): (Str, Str) =
    each((invoice_line, `"a"`), (credit_line, `"b"`), (reversal_line, `"b"`))
  (before, after): (Str, Str) = each(("", "Õ1"), ("Õ", "1"), ("Õ1", ""))
  id = "{before}{gap.map(one => one.text).join("")}{after}"
  is_allowed = gap.is_empty() or (after == "1" and gap.all(one => one is :space))
  expect problem_in(line.replace(was, "\"{id}\""))
    == if is_allowed { "nothing" } else { look_alike }
}

test "an id with a control character is told of that, and isn't called a look-alike" {
  expect problem_after(`"a"`, each(`"a\t"`, `"a\u2028"`, `"\u200ea"`))
    == `"id": must not be blank or have control characters`
}
