import ./terms_file

test "each code's terms can be printed and read back" (code: OldCode, shift: Shift) {
  if terms_of(code, shift) is some(terms) {
    expect terms_file.parse(terms_file.print([terms])) == [terms]
  }
}

test "30 means the end of the month, and any other day means itself" {
  expect rewrite("supplier,code\na,30229\nb,5030", :later).map(terms => terms.closings[0]) == [
    Closing { day: 31, months_later: 2, pay_day: 29 },
    Closing { day: 5, months_later: 0, pay_day: 31 },
  ]
}

fn problem_in(rows: Str) -> Text {
  _ = rewrite("supplier,code\n{rows}", :earlier) catch bad { return "{bad.line}: {bad.message}" }
  "none"
}

test "codes that can't be rewritten are refused" {
  expect problem_in("a,20020") == "none"
  expect problem_in("a,20019") == "2: 20019 would pay before it closes"
  expect problem_in("a,20131").starts_with(`2: "20131" isn't an old code`)
  expect problem_in("a,20130\nA,20110") == `3: "A" is already on line 2`
}

test "a supplier's name can't smuggle a step into the terms" {
  expect problem_in("\"a\nold code 10110\",20130").starts_with("2: a name can't have")
}
