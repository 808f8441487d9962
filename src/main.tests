// These tests run the real main on a simulated machine.
import tasks
import server/scenarios { CommandResult, run_command, start_command }

const example: [u8] = embed "../examples/history.json"
const example_report: [u8] = embed "../examples/report.txt"

fn example_text() -> Text { example.utf8() else panic("the example is UTF-8") }

fn with_tool(scene: fn()) {
  scenarios.run(main, autostart: false, files: [("in", example_text())], scene)
}

test "the report is printed as tables" with scenarios {
  with_tool(() => {
    expect run_command("in --as-of 2027-06-15")
      == CommandResult { stdout: example_report.utf8_lossy() }

    before_any_event = """
      As of 2026-01-01

      Agencies
      agency  net fee  we owe  owes us  usable credit
      Acme       0.00    0.00     0.00           0.00
      Birch      0.00    0.00     0.00           0.00

      """

    expect run_command("in --as-of 2026-01-01") == CommandResult { stdout: before_any_event }
  })
}

test "the report is printed as JSON" with scenarios {
  with_tool(() => {
    printed = run_command("in --as-of 2027-06-15 --json")
    expect printed.exit_code == 0
    read_back = json.decode<report.Report>(printed.stdout)
    expect read_back.chains.map(chain => chain.net_fee) == [11_000, 14_700, 10_500, 8000]
    expect printed.stdout.contains(`"waiting_claims": []`)
    without_waiting = printed.stdout.replace(`"waiting_claims": [],`, "")
    expect json.decode<report.Report>(without_waiting) == read_back
    expect read_back.usable_credits.map(credit => credit.unspent) == [3000]
    expect run_command("--as-of 2027-06-15 --json", input: example_text()) == printed
  })
}

test "a report that was saved without debts or agencies still reads" {
  saved = `{"as_of": "2027-01-01", "chains": [], "usable_credits": [], "expired_credits": [], `
    + `"deadlines": [], "denied_claims": []}`
  read_back = json.decode<report.Report>(saved)
  expect read_back.debts.is_empty() and read_back.agencies.is_empty()
}

test "a return is read, and has no fields" with scenarios {
  with_tool(() => {
    leave = `"last_day": "2027-04-04"}`
    back = leave + `, {"date": "2027-03-15", "hire": "di", "type": "return"`
    printed = run_command("--as-of 2027-03-31", input: example_text().replace(leave, back + "}"))
    expect printed.stdout.contains("2027-06-07  Birch   di            of the guarantee")
    expect complaint(leave, back + ", " + leave)
      == `"events[14]": line 32: the name at column 141 isn't allowed here`
  })
}

test "invoicing, payments and receipts are read, and debts are written" with scenarios {
  with_tool(() => {
    invoicing = `"invoicing": {"payment_days": 30, "late_payment_voids": true}`
    cash = `{"date": "2027-02-02", "hire": "di", "type": "payment", "amount": 14000.5}, `
      + `{"date": "2027-02-03", "hire": "di", "type": "receipt", "amount": 0.75},`
    input = example_text()
      .replace(`"pro_rata"`, `"pro_rata", ` + invoicing)
      .replace(`"events": [`, `"events": [` + cash)

    printed = run_command("--as-of 2027-02-03 --json", input: input)
    expect printed.stdout.words()
      .list()
      .join("")
      .contains(
        `"debts":[{"due":"2027-03-05","agency":"Birch","hire":"di","kind":"excess","owed_by":"us",`
          + `"amount":0.25,"overdue":false}]`
      )

    expect run_command("--as-of 2027-06-15", input: input).stdout.contains("but a fee was late")
    expect complaint(`"events": [`, `"events": [` + cash)
      == "events[0] (di, 2027-02-02): the hire's terms have no invoicing"
    expect complaint(`"events": [`, `"events": [` + cash.replace("0.75", "-1"))
      == `"events[1].amount": can't be negative`
    expect complaint(`"pro_rata"`, `"pro_rata", ` + invoicing.replace("30", "-1"))
      == `"terms[1].invoicing.payment_days": can't be negative`
  })
}

// Runs the example with one piece of it changed, and returns the complaint.
fn complaint(was: Str, now: Str) -> Text {
  printed = run_command("--as-of 2027-06-15", input: example_text().replace(was, now))
  expect printed.exit_code == 1 and printed.stdout == ""
  printed.stderr.trim_prefix("guarantees: ").trim()
}

test "a mistake in the history is named, and nothing is reported" with scenarios {
  with_tool(() => {
    expect complaint("100000", "-1") == `"events[0].salary": can't be negative`
    expect complaint("100000", "1.005")
      == `"events[0].salary": must have at most 2 digits after the point`
    expect complaint("100000", "1e30") == `"events[0].salary": is out of range`
    expect complaint("17.5", "101") == `"terms[1].fee_percent": must be from 0 to 100`
    expect complaint(`"claim_days": 14`, `"claim_days": -1`)
      == `"terms[0].claim_days": can't be negative`
    expect complaint(`"through_day": 90`, `"through_day": 30`)
      == `"terms[0].refund_scale.steps": must be in rising order of through_day`
    expect complaint(`"start", "salary"`, `"start", "salery"`)
      == `"events[5]": line 22: salery isn't allowed here. Did you mean salary?`
    expect complaint("2027-02-26", "2027-02-30")
      == `"events[12].date": must be a date, such as 2026-01-02`
    expect complaint(`"cy"`, `" "`) == `"events[8].hire": can't be blank`
    expect complaint("2027-02-12", "2027-01-20")
      == "events[2] (ann, 2027-01-20): the hire hasn't started, or has already left"
    expect complaint(`"id": "birch`, `"id": "acme`) == "two terms have the id acme-2027"
  })
}

test "a wrong command line exits with 2" with scenarios {
  with_tool(() => {
    expect run_command("x --as-of 2027-06-15")
      == CommandResult { exit_code: 2, stderr: "guarantees: \"x\": no such file or folder\n" }
    expect run_command("in").exit_code == 2
    expect run_command("in --as-of tomorrow").exit_code == 2
    expect run_command("--help").stdout.contains("usage")
  })
}

// Changes one byte of the example, or truncates it there.
test "damaged input doesn't hang or crash the program" (position: u16, new_byte: u8?) {
  var input = copy example
  index = Int(position) % input.size
  if new_byte is some(byte) { input[index] = byte } else { input.truncate(index) }
  tasks.isolated(limits: tasks.Limits { cpu: :total(1s), memory: 1 << 28 }, () => {
    given = History.from_json(input) catch _ { return }
    _ = report.review(given, Date { year: 9999, month: 12, day: 31 }) catch _ { return }
  })
}

test "a reader that goes away ends the tool with 141" with scenarios {
  with_tool(() => {
    process = start_command("in --as-of 2027-06-15")
    process.close_output()
    expect process.wait_for_exit(1m) == 141
  })
}
