import ./helpers { problem_in }
import ./terms_file

test "each code's terms can be printed and read back" (code: OldCode, shift: Shift) {
  if terms_of(code, shift) is some(terms) {
    expect terms_file.parse(terms_file.print([terms])) == [terms]
  }
}

test "30 means the end of the month, and any other day means itself" {
  expect rewrite("supplier,code\na,30229\nb,5030", :later).map(terms => terms.closings[0]) == [
    Closing { day: 31, months_later: 2, pay_day: 29 },
    Closing { day: 5, months_later: 0, pay_day: 31 },
  ]
}

fn rewrite_rows(rows: Str) -> List<Terms> { rewrite("supplier,code\n{rows}", :earlier) }

test "codes that can't be rewritten are refused" {
  expect problem_in("a,20020", rewrite_rows) == "none"
  expect problem_in("a,20019", rewrite_rows) == "2: 20019 would pay before it closes"
  expect problem_in("a,20131", rewrite_rows).starts_with(`2: "20131" isn't an old code`)
  expect problem_in("a,20130\nA,20110", rewrite_rows) == `3: "A" is already on line 2`
}

test "a supplier's name can't smuggle a step into the terms" {
  expect problem_in("\"a\nold code 10110\",20130", rewrite_rows).starts_with("2: a name can't have")
}
