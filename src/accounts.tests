import ./terms_file

const two_terms = """
  terms a
    close on day 20, pay 1 month later at month end
    on a bank holiday, pay earlier
    supplier Aoki
    supplier 千葉製紙
  terms b
    close on day 10, pay 1 month later at month end
    on a bank holiday, pay earlier
    supplier Doi, Ltd.
  """

fn summary(text: Str) -> Text {
  all_terms = terms_file.parse(two_terms)
  found = parse(text, all_terms) catch bad { return "{bad.line}: {bad.message}" }

  found
    .map(account => {
      bills = account.invoices.map(invoice => "{invoice.number}={invoice.yen}").join(" ")
      "{account.supplier} ({account.terms.name}): {bills}"
    })
    .join("; ")
}

const sample = """
  \u{feff}date,note,yen,invoice,supplier
  2027-03-02,,"1,500",7,"Doi, Ltd."
  2027-03-09,a return, -20 ,8,AOKI
  ,,,,
  2027-03-01,,300,7, Aoki
  """

test "each invoice goes to its supplier's account, in the order of the dates" {
  expect summary(sample) == "Aoki (a): 7=300 8=-20; 千葉製紙 (a): ; Doi, Ltd. (b): 7=1500"
}

fn after_one_row(row: Str) -> Text {
  summary("supplier,invoice,date,yen\nAoki,1,2027-01-04,5\n{row}")
}

test "a row that can't be paid is refused, with its line" {
  expect after_one_row("Aoky,2,2027-01-04,5") == `3: no terms have the supplier "Aoky"`
  expect after_one_row("Aoki,1,2027-02-04,6") == `3: "1" is already on line 2`
  expect after_one_row("Aoki,,2027-01-04,5") == "3: a name is missing"
  expect after_one_row("Aoki,2,2027-02-30,5") == `3: "2027-02-30" isn't a date like 2027-01-31`
  expect after_one_row("Aoki,2,2027-01-04,5.5") == `3: "5.5" isn't a whole number of yen`
  expect after_one_row("Aoki,2,2027-01-04,1,500").starts_with("3: ")
  expect summary("supplier,invoice,date") == "1: there's no column named yen"
  expect summary("") == "1: there's no column named supplier"
}

test "an invoice that's typed again in another way isn't paid twice" {
  again = each("１", "1\u{200b}")
  expect after_one_row("Aoki,{again},2027-01-04,5") == "3: \"{again}\" is already on line 2"
}

test "a damaged file is read or refused, with no panic" (position: u16, replacement: Text) {
  bytes = sample.bytes
  at = Int(position) % bytes.size
  _ = summary(concat([bytes[..at], replacement, bytes[at + 1..]]).utf8_lossy())
}
