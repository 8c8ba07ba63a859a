// The input files that several scenes write.

import server/scenarios { write_file }

// Golden Week, and the year's first and last days, so that the list covers all of 2027.
pub const holidays_of_2027 =
  "2027-01-01\n2027-04-29\n2027-05-03\n2027-05-04\n2027-05-05\n2027-12-31\n"

pub const pay_earlier = "on a bank holiday, pay earlier"
pub const pay_later = "on a bank holiday, pay later"
pub const pay_within_month = "on a bank holiday, pay later within the month"
pub const hold_back = "above 1,000,000 yen, hold back 40% for 2 months"

// The old code for these terms is 20130. `steps` start on line 3.
pub fn twentieth_terms(steps: [Str], name: Str = "Twentieth") -> Text {
  """
    terms {name}
      close on day 20, pay 1 month later at month end
    {steps.map(step => "  {step}\n").join("")}
    """
}

// The payment that's agreed for Friday, December 31, 2027 moves into 2028 if that's a holiday.
pub fn year_end_terms(
  name: Str = "Year end",
  holiday_step: Str = pay_later,
  supplier: Str = "Aoki",
) -> Text {
  """
    terms {name}
      close at month end, pay the same month at month end
      {holiday_step}
      old code 30030
      supplier {supplier}
    """
}

pub fn small_terms(wait_limit: Int = 2) -> Text {
  """
    terms Small
      close at month end, pay 1 month later on day 5
      on a bank holiday, pay later
      under 10,000 yen, wait up to {wait_limit} closings
      old code 30105
      supplier Baba
      supplier Chiba
      supplier Doi
    """
}

pub fn write_invoices(rows: Str) {
  write_file("invoices", "supplier,invoice,date,yen\n{rows}\n")
}

// Writes the terms and the invoice. Its second part is due on Friday, December 31, 2027.
pub fn write_split_invoice() {
  write_file("terms", twentieth_terms([pay_earlier, hold_back, "old code 20130", "supplier Doi"]))
  write_invoices("Doi,D-1,2027-09-10,2000001")
}
