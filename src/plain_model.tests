// A plain model of the rules. It takes one draft at a time, and uses none of the program's code.
import ./samples { credit_line, invoice_line, reversal_line }

// A reversal's `cents` is 0.
pub data Sample { office: Text = "TLN", id: Text, cents: Int, kind: Kind }

pub type Kind =
  | invoice(client: Text, service_date: Text)
  | credit_note(invoice: Text)
  | reversal(invoice: Text)

pub fn Sample.line(self) -> Text {
  match @kind {
    :invoice(client, service_date) =>
      invoice_line(@id, euros(@cents), @office, client, service_date)
    :credit_note(invoice) => credit_line(@id, invoice, euros(@cents), @office)
    :reversal(invoice) => reversal_line(@id, invoice, @office)
  }
}

fn Sample.credited_id(self) -> Text? {
  match @kind {
    :invoice(_, _) => none
    :credit_note(id) | :reversal(id) => id
  }
}

pub fn Sample.title(self) -> Text {
  if @kind is :invoice(_, _) { "invoice {@id}" } else { "credit note {@id}" }
}

// A credit note's amounts are negative.
pub data Numbered {
  sample: Sample,
  date: Text,
  client: Text,
  percent: Int,
  net: Int,
  vat: Int,
  is_cancelled: Bool = false,
  counts_in: Text = "",
}

pub fn Numbered.series(self) -> Text { "{@sample.office}-{@date[..4]}" }

pub fn euros(cents: Int) -> Text {
  "{if cents < 0 { "-" } else { "" }}{cents.abs() / 100}.{(cents.abs() % 100).zero_pad(2)}"
}

fn vat_on(cents: Int, percent: Int) -> Int { (cents * percent + 50) / 100 }

// The date of a run, and the clients and ids that the register refuses in it.
pub data Conditions { today: Text, refused: List<Text> }

data Closing { office: Text, month: Text }

pub data Model { numbered: List<Numbered> = [], closings: List<Closing> = [] }

// Returns what becomes of each draft, as `verdicts_in` words it.
pub fn Model.run(edit self, drafts: [Sample], conditions: Conditions) -> List<Text> {
  var verdicts = List<Text>(), waiting = List<Int>(), reused = Set<(Text, Text)>()
  for arrived in 0..drafts.size {
    waiting.push(arrived)
    while waiting.find_where(at => not @lacks_invoice(drafts[at])) is some(turn) {
      at = waiting.remove(turn)
      verdicts.push(@take_in(drafts[at], at + 1, conditions, edit reused))
    }
  }

  (verdicts + waiting.map(at => "rejected line {at + 1}")).sorted()
}

fn Model.find(self, office: Str, id: Str) -> Numbered? {
  @numbered.first_where(one => one.sample.office == office and one.sample.id == id)
}

fn Model.lacks_invoice(self, sample: Sample) -> Bool {
  sample.credited_id() is some(invoice) and @find(sample.office, invoice) is none
}

// `reused` has the office and id of each invoice in this run whose only fault was that a different
// invoice had its id.
fn Model.take_in(
  edit self,
  sample: Sample,
  line: Int,
  conditions: Conditions,
  edit reused: Set<(Text, Text)>,
) -> Text {
  if @find(sample.office, sample.id) is some(earlier) {
    if earlier.sample == sample { return "skipped line {line}" }
    if earlier.sample.kind is :invoice(_, _)
        and sample.kind is :invoice(_, _)
        and @open_document_for(sample, conditions.today) is not none {
      reused.add((sample.office, sample.id))
    }

    return "rejected line {line}"
  }

  if sample.has_good_fields()
      and sample.credited_id() is some(id)
      and reused.has((sample.office, id)) {
    return "rejected line {line}: "
      + "two different invoices have the id {id}, so it isn't clear which to credit"
  }

  document = @open_document_for(sample, conditions.today) else return "rejected line {line}"
  counts_in = match sample.kind {
    :invoice(_, served) if not @is_closed(sample.office, served[..7]) => served[..7]
    else => document.date[..7]
  }

  is_cancelled = conditions.refused.has(document.client) or conditions.refused.has(sample.id)
  @numbered.push(Numbered { ..document, is_cancelled, counts_in })
  if is_cancelled {
    return "cancelled {document.series()}, {sample.title()}: "
      + "the register refused it: it doesn't know the client {document.client}"
  }

  "issued {document.series()}, {sample.title()}, {euros((document.net + document.vat).abs())} EUR"
}

// A plain space is the only invisible character that the samples have.
fn Sample.has_good_fields(self) -> Bool {
  @id == @id.trim() and (@cents > 0 or @kind is :reversal(_))
}

// Returns none if the draft fails its checks, or would be dated in a closed month.
fn Model.open_document_for(self, sample: Sample, today: Str) -> Numbered? {
  document = try @document_for(sample, today)
  if @is_closed(sample.office, document.date[..7]) { none } else { document }
}

// Returns none if the draft fails its checks.
fn Model.document_for(self, sample: Sample, today: Str) -> Numbered? {
  if not sample.has_good_fields() { return none }
  match sample.kind {
    :invoice(client, service_date) => {
      date = @date_from(sample.office, today)
      if service_date > date { return none }
      if service_date < "{(date[..4].to_int() else panic("it's a year")) - 3}-01-01" { return none }

      percent = if service_date < "2024-01-01" {
        20
      } else if service_date < "2025-07-01" {
        22
      } else {
        24
      }

      Numbered {
        sample,
        date,
        client,
        percent,
        net: sample.cents,
        vat: vat_on(sample.cents, percent),
      }
    }
    :credit_note(id) | :reversal(id) => {
      invoice = try @find(sample.office, id)
      left = invoice.net + @numbered.sum(one => {
        is_on_it = one.sample.office == sample.office and one.sample.credited_id() == id
        if is_on_it and not one.is_cancelled { one.net } else { 0 }
      })

      (net, vat) = if sample.kind is :reversal(_) {
        (invoice.net, invoice.vat)
      } else {
        (sample.cents, vat_on(left, invoice.percent) - vat_on(left - sample.cents, invoice.percent))
      }

      if invoice.sample.kind is not :invoice(_, _) or invoice.is_cancelled or net > left {
        return none
      }

      Numbered {
        ..invoice,
        sample,
        date: @date_from(sample.office, if today < invoice.date { invoice.date } else { today }),
        net: -net,
        vat: -vat,
      }
    }
  }
}

// Returns the day, or the latest date in its series if that's later.
fn Model.date_from(self, office: Str, day: Str) -> Text {
  series = @numbered.filter(one => one.series() == "{office}-{day[..4]}")
  (series.map(one => one.date) + [Text(day)]).sorted()[series.size]
}

fn Model.is_closed(self, office: Str, month: Str) -> Bool {
  @closings.any(closing => closing.office == office and closing.month >= month)
}

// Returns the exit code.
pub fn Model.close(edit self, office: Str, month: Str, today: Str) -> Int {
  if not @has_numbers(office) { return 2 }
  if not @is_closed(office, month) and today <= "{month}-31" { return 1 }
  @closings.push(Closing { office, month })
  0
}

pub fn Model.has_numbers(self, office: Str) -> Bool {
  @numbered.any(one => one.sample.office == office)
}

// Returns the lines of a month's VAT. Each document has the number that the user was told.
pub fn Model.vat(self, office: Str, month: Str, told: [Text]) -> List<Text> {
  counted = @numbered.filter(
    one => one.sample.office == office and one.counts_in == month and not one.is_cancelled
  )
  var lines: List<Text> = [
    "{office} {month}: {if @is_closed(office, month) { "closed" } else { "open" }}",
  ]
  lines.append(counted.map(one => vat_line(one, told)).sorted())
  for percent in [24, 22, 20] {
    at_rate = counted.filter(one => one.percent == percent)
    if not at_rate.is_empty() { lines.push("at {percent}%: {sums(at_rate)}") }
  }

  lines + ["total: {sums(counted)}"]
}

fn vat_line(one: Numbered, told: [Text]) -> Text {
  message = told.first_where(
    line => line.starts_with("issued {one.series()}-") and line.contains(", {one.sample.title()},")
  ) else panic("the user wasn't told of {one.sample.title()}")
  ending = match one.sample.kind {
    :invoice(_, served) if served[..7] != one.counts_in => ", late for {served[..7]}"
    else => ""
  }

  "{message.cut(',').0.trim_prefix("issued ")}, {one.percent}%, {sums([one])}{ending}"
}

fn sums(documents: [Numbered]) -> Text {
  "net {euros(documents.sum(one => one.net))}, VAT {euros(documents.sum(one => one.vat))}"
}

// Returns the program's messages, in sorted order. It leaves out each number's place in its series
// and most reasons for turning a line down, since those may depend on the batches.
pub fn verdicts_in(messages: [Text]) -> List<Text> {
  messages
    .map(message => {
      if message.contains("two different invoices") { return message }
      if message.cut(':').0.contains(" line ") { return Text(message.cut(':').0) }
      (start, rest) = message.cut(',')
      "{start.cut_last('-').0},{rest else ""}"
    })
    .sorted()
}
