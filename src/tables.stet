// Lays a report out as plain-text tables. A table with no rows is left out.
import unicode { Align }
import ./agencies { AgencyReport }
import ./chain { DeniedClaim }
import ./credits { Credit }
import ./deadlines { Deadline }
import ./money { Money }
import ./report { DebtReport, Report }

type Row = List<Text>

pub fn render(report: Report) -> Text {
  "As of {report.as_of}\n"
    + deadline_table(report.deadlines)
    + debt_table(report.debts)
    + ledger_table(report)
    + credit_table("Usable credits", report.usable_credits)
    + credit_table("Expired credits", report.expired_credits)
    + waiting_table(report.waiting_claims)
    + denial_table(report.denied_claims)
    + hire_table(report)
    + agency_table(report.agencies)
}

fn section(title: Str, columns: [(Str, Align)], rows: List<Row>) -> Text {
  if rows.is_empty() { return "" }
  heading: Row = columns.map(column => Text(column.0))
  "\n{title}\n" + unicode.format_table([heading] + rows, columns.map(column => column.1))
}

fn money_text(amount: Money) -> Text { amount.text().with_commas() }

fn deadline_table(deadlines: [Deadline]) -> Text {
  section(
    "Deadlines",
    [("date", :left), ("agency", :left), ("hire", :left), ("amount", :right), ("last day", :left)],
    deadlines.map(deadline => [
      "{deadline.date}",
      deadline.agency,
      deadline.hire,
      deadline.amount.map(amount => money_text(amount)) else "",
      describe(deadline),
    ]),
  )
}

fn describe(deadline: Deadline) -> Text {
  match deadline.kind {
    :claim_due => "to claim " + deadline.remedies.map(remedy => "a {remedy.name}").join(" or ")
    :search_ends => "to find a replacement"
    :credit_expires => "to use the credit"
    :guarantee_ends => "of the guarantee"
    :start_due => "to start"
    :payment_due => "to pay"
  }
}

fn debt_table(debts: [DebtReport]) -> Text {
  section(
    "Unpaid",
    [
      ("due", :left),
      ("agency", :left),
      ("hire", :left),
      ("kind", :left),
      ("owed by", :left),
      ("amount", :right),
      ("overdue", :left),
    ],
    debts.map(debt => [
      debt.due.map(date => "{date}") else "never",
      debt.agency,
      debt.hire,
      debt.kind.name.replace("_", "-"),
      debt.owed_by.name,
      money_text(debt.amount),
      if debt.overdue { "yes" } else { "no" },
    ]),
  )
}

fn ledger_table(report: Report) -> Text {
  var rows = List<Row>()
  for chain in report.chains {
    for entry in chain.entries {
      // What comes back to the team is negative.
      sign = if entry.kind.is_payment { 1 } else { -1 }
      rows.push([
        "{entry.date}",
        chain.agency,
        entry.hire,
        entry.kind.name.replace("_", "-"),
        money_text(entry.cash * sign),
        money_text(entry.credit * sign),
      ])
    }
  }

  section(
    "Fees and refunds",
    [
      ("date", :left),
      ("agency", :left),
      ("hire", :left),
      ("kind", :left),
      ("cash", :right),
      ("credit", :right),
    ],
    rows,
  )
}

fn credit_table(title: Str, credits: [Credit]) -> Text {
  section(
    title,
    [
      ("agency", :left),
      ("hire", :left),
      ("issued", :left),
      ("expires", :left),
      ("unspent", :right),
    ],
    credits.map(credit => [
      credit.agency,
      credit.hire,
      "{credit.issued}",
      credit.expires.map(date => "{date}") else "never",
      money_text(credit.unspent),
    ]),
  )
}

fn waiting_table(claims: [chain.WaitingClaim]) -> Text {
  section(
    "Claims waiting for a departure",
    [("date", :left), ("hire", :left), ("remedy", :left)],
    claims.map(waiting => ["{waiting.date}", waiting.hire, waiting.remedy.name]),
  )
}

fn denial_table(claims: [DeniedClaim]) -> Text {
  section(
    "Denied claims",
    [("date", :left), ("hire", :left), ("remedy", :left), ("why", :left)],
    claims.map(denied => ["{denied.date}", denied.hire, denied.remedy.name, denied.why.message]),
  )
}

fn hire_table(report: Report) -> Text {
  var rows = List<Row>()
  for chain in report.chains {
    for at, hire in chain.hires {
      replaces: Text = if at == 0 { "" } else { chain.hires[at - 1].id }
      rows.push([chain.agency, hire.id, replaces, money_text(hire.salary), hire.status.description])
    }
  }

  section(
    "Hires",
    [
      ("agency", :left),
      ("hire", :left),
      ("replaces", :left),
      ("salary", :right),
      ("status", :left),
    ],
    rows,
  )
}

fn agency_table(agencies: [AgencyReport]) -> Text {
  section(
    "Agencies",
    [
      ("agency", :left),
      ("net fee", :right),
      ("we owe", :right),
      ("owes us", :right),
      ("usable credit", :right),
    ],
    agencies.map(sums => [
      sums.agency,
      "{sums.net_fee}".with_commas(),
      "{sums.we_owe}".with_commas(),
      "{sums.owes_us}".with_commas(),
      "{sums.usable_credit}".with_commas(),
    ]),
  )
}
