// A scene runs the real main on a simulated machine, which has the files in sample/. Those about
// the command line are here, and the rest are in scenes/, by subject.

import server/scenarios { CommandResult, run_command, start_command, write_file }

const sample_codes: [u8] = embed "../sample/codes.csv"
pub const sample_terms: [u8] = embed "../sample/terms.txt"
pub const sample_invoices: [u8] = embed "../sample/invoices.csv"
const sample_holidays: [u8] = embed "../sample/holidays.txt"

pub const schedule_command = "schedule terms invoices --holidays holidays"
pub const ledger_command = "ledger terms invoices --holidays holidays"
pub const audit_command = "audit terms invoices --holidays holidays"
pub const compare_command = "compare terms --holidays holidays --from 2027 --to 2027"

pub fn with_samples(scene: fn()) {
  scenarios.run(main, autostart: false, () => {
    write_file("codes", sample_codes)
    write_file("terms", sample_terms)
    write_file("invoices", sample_invoices)
    write_file("holidays", sample_holidays)
    scene()
  })
}

fn given_twice(option: Str) -> CommandResult {
  CommandResult { exit_code: 2, stderr: "duedates: {option} was given twice (see --help)\n" }
}

test "a second list of holidays can't hide the first" with scenarios {
  with_samples(() => {
    write_file("year-end", "2027-01-02\n2027-01-03\n2027-12-31\n")
    command = each(schedule_command, ledger_command, audit_command, compare_command)
    expect run_command("{command} --holidays year-end") == given_twice("--holidays")
  })
}

test "no option takes a value twice, even the same one" with scenarios {
  with_samples(() => {
    (command, option, value) = each(
      (schedule_command, "--holidays", "holidays"),
      (ledger_command, "--holidays", "holidays"),
      (audit_command, "--holidays", "holidays"),
      (compare_command, "--holidays", "holidays"),
      (compare_command, "--from", "2027"),
      (compare_command, "--to", "2027"),
      ("rewrite codes --on-holiday later", "--on-holiday", "later"),
    )

    expect run_command("{command} {option}{each(" ", "=")}{value}") == given_twice(option)
  })
}

test "a flag may be repeated" with scenarios {
  with_samples(() => {
    expect run_command("{compare_command} --all --all") == run_command("{compare_command} --all")
  })
}

test "a reader that goes away ends the tool with 141" with scenarios {
  with_samples(() => {
    process = start_command(schedule_command)
    process.close_output()
    expect process.wait_for_exit(1m) == 141
  })
}
