// Each test lays out one table, with every kind of row that it can have.
import ./account { Entry }
import ./guarantee { Denial }
import ./report { ChainReport, HireReport, Status }
import ./samples { day }
import ./totals { Total }

fn empty_report() -> Report {
  Report {
    as_of: day(31),
    chains: [],
    usable_credits: [],
    expired_credits: [],
    deadlines: [],
    denied_claims: [],
  }
}

fn empty_chain() -> ChainReport {
  ChainReport { agency: "Acme", terms: "standard", hires: [], entries: [], net_fee: 0 }
}

expect render(empty_report()) == "As of 2027-01-31\n"

test "a deadline says what it's the last day for, and offers one remedy or the other" {
  due = Deadline { date: day(32), kind: :claim_due, agency: "Acme", hire: "ann", amount: 1234.5 }
  deadlines: List<Deadline> = [
    Deadline { ..due, remedies: [:refund, :replacement] },
    Deadline { ..due, hire: "bo", remedies: [:refund], amount: 0 },
    Deadline { ..due, hire: "cy", remedies: [:replacement] },
    Deadline { ..due, hire: "di", kind: :search_ends },
    Deadline { ..due, hire: "ed", kind: :credit_expires, agency: "Birch" },
    Deadline { ..due, hire: "flo", kind: :guarantee_ends, date: day(33), amount: none },
    Deadline { ..due, hire: "gus", kind: :start_due, date: day(33), amount: none },
    Deadline { ..due, hire: "hal", kind: :payment_due, date: day(33) },
  ]

  expect render(Report { ..empty_report(), deadlines }) == """
    As of 2027-01-31

    Deadlines
    date        agency  hire    amount  last day
    2027-02-01  Acme    ann   1,234.50  to claim a refund or a replacement
    2027-02-01  Acme    bo        0.00  to claim a refund
    2027-02-01  Acme    cy    1,234.50  to claim a replacement
    2027-02-01  Acme    di    1,234.50  to find a replacement
    2027-02-01  Birch   ed    1,234.50  to use the credit
    2027-02-02  Acme    flo             of the guarantee
    2027-02-02  Acme    gus             to start
    2027-02-02  Acme    hal   1,234.50  to pay

    """
}

test "the unpaid debts come just after the deadlines" {
  fee = DebtReport {
    due: day(30),
    agency: "Acme",
    hire: "ann",
    kind: :fee,
    owed_by: :us,
    amount: 1234.5,
    overdue: true,
  }

  debts: List<DebtReport> = [
    fee,
    DebtReport { ..fee, due: day(31), kind: :top_up, overdue: false },
    DebtReport { ..fee, hire: "bo", kind: :overpayment, owed_by: :agency },
    DebtReport { ..fee, hire: "cy", kind: :refund, owed_by: :agency },
    DebtReport { ..fee, due: none, agency: "Birch", hire: "di", kind: :excess, overdue: false },
  ]

  deadline = Deadline { date: day(33), kind: :start_due, agency: "Acme", hire: "ed" }

  expect render(Report { ..empty_report(), deadlines: [deadline], debts }) == """
    As of 2027-01-31

    Deadlines
    date        agency  hire  amount  last day
    2027-02-02  Acme    ed            to start

    Unpaid
    due         agency  hire  kind         owed by    amount  overdue
    2027-01-30  Acme    ann   fee          us       1,234.50  yes
    2027-01-31  Acme    ann   top-up       us       1,234.50  no
    2027-01-30  Acme    bo    overpayment  agency   1,234.50  yes
    2027-01-30  Acme    cy    refund       agency   1,234.50  yes
    never       Birch   di    excess       us       1,234.50  no

    """
}

test "a charge is positive, and an overpayment or a refund is negative" {
  entries: List<Entry> = [
    Entry { date: day(1), hire: "ann", kind: :fee, cash: 20_000, credit: 1000 },
    Entry { date: day(2), hire: "bo", kind: :top_up, cash: 300, credit: 40 },
    Entry { date: day(3), hire: "ann", kind: :overpayment, cash: 5, credit: 0.06 },
    Entry { date: day(4), hire: "bo", kind: :refund, cash: 7000, credit: 800 },
  ]

  nothing_back = Entry { date: day(1), hire: "cy", kind: :refund, cash: 0, credit: 0 }
  chains: List<ChainReport> = [
    ChainReport { ..empty_chain(), entries },
    ChainReport { ..empty_chain(), agency: "Birch", entries: [nothing_back] },
  ]

  expect render(Report { ..empty_report(), chains }) == """
    As of 2027-01-31

    Fees and refunds
    date        agency  hire  kind              cash    credit
    2027-01-01  Acme    ann   fee          20,000.00  1,000.00
    2027-01-02  Acme    bo    top-up          300.00     40.00
    2027-01-03  Acme    ann   overpayment      -5.00     -0.06
    2027-01-04  Acme    bo    refund       -7,000.00   -800.00
    2027-01-01  Birch   cy    refund            0.00      0.00

    """
}

test "expired credits are listed apart from the usable ones" {
  credit = Credit {
    agency: "Acme",
    hire: "ann",
    issued: day(1),
    expires: none,
    amount: 9000,
    unspent: 1500,
  }

  usable_credits: List<Credit> = [Credit { ..credit, hire: "bo", expires: day(31) }, credit]
  expired = Credit { ..credit, agency: "Birch", hire: "cy", expires: day(30), unspent: 25 }

  expect render(Report { ..empty_report(), usable_credits, expired_credits: [expired] }) == """
    As of 2027-01-31

    Usable credits
    agency  hire  issued      expires      unspent
    Acme    bo    2027-01-01  2027-01-31  1,500.00
    Acme    ann   2027-01-01  never       1,500.00

    Expired credits
    agency  hire  issued      expires     unspent
    Birch   cy    2027-01-01  2027-01-30    25.00

    """
}

test "waiting claims come just before the denied ones" {
  waiting_claims: List<chain.WaitingClaim> = [
    chain.WaitingClaim { date: day(3), hire: "ann", remedy: :replacement },
    chain.WaitingClaim { date: day(4), hire: "bo", remedy: :refund },
  ]

  denied = DeniedClaim { date: day(2), hire: "cy", remedy: :refund, why: :too_late }

  expect render(Report { ..empty_report(), waiting_claims, denied_claims: [denied] }) == """
    As of 2027-01-31

    Claims waiting for a departure
    date        hire  remedy
    2027-01-03  ann   replacement
    2027-01-04  bo    refund

    Denied claims
    date        hire  remedy  why
    2027-01-02  cy    refund  the deadline for a claim had passed

    """
}

test "a denied claim says what was asked for, and why it was denied" {
  denied_claims = Denial.all.map(why => DeniedClaim {
    date: day(5),
    hire: "ann",
    remedy: if why is :no_replacement { :replacement } else { :refund },
    why,
  })

  expect render(Report { ..empty_report(), denied_claims }) == """
    As of 2027-01-31

    Denied claims
    date        hire  remedy       why
    2027-01-05  ann   refund       the reason for leaving is excluded
    2027-01-05  ann   refund       the hire left after the guarantee ended
    2027-01-05  ann   refund       a fee wasn't paid on time
    2027-01-05  ann   refund       the departure has already been claimed
    2027-01-05  ann   refund       the deadline for a claim had passed
    2027-01-05  ann   replacement  the terms allow no more replacements
    2027-01-05  ann   refund       the terms require a search for a replacement first

    """
}

test "each replacement replaces the hire just before them in their own chain" {
  hires: List<HireReport> = [
    HireReport { id: "ann", salary: 100_000, status: :replaced },
    HireReport { id: "bo", salary: 90_000, status: :replaced },
    HireReport { id: "cy", salary: 80_000, status: :searching },
    HireReport { id: "di", salary: 70_000.5, status: :offered },
  ]

  ed = HireReport { id: "ed", salary: 500, status: :refunded }
  chains: List<ChainReport> = [
    ChainReport { ..empty_chain(), hires },
    ChainReport { ..empty_chain(), agency: "Birch", hires: [ed] },
  ]

  expect render(Report { ..empty_report(), chains }) == """
    As of 2027-01-31

    Hires
    agency  hire  replaces      salary  status
    Acme    ann             100,000.00  left, and was replaced
    Acme    bo    ann        90,000.00  left, and was replaced
    Acme    cy    bo         80,000.00  left, and is being replaced
    Acme    di    cy         70,000.50  hasn't started
    Birch   ed                  500.00  left, and was refunded

    """
}

test "each other status is put in words" {
  (status, words) = each(
    (Status.start_overdue, "was due to start: record a start or a withdrawal"),
    (
      Status.cannot_replace,
      "can't start as a replacement: record a withdrawal or an ordinary offer",
    ),
    (Status.withdrawn, "the offer was withdrawn"),
    (Status.guaranteed, "employed, under guarantee"),
    (Status.guarantee_void, "employed, but a fee was late"),
    (Status.guarantee_ended, "employed, and the guarantee has ended"),
    (Status.excluded, "left for an excluded reason"),
    (Status.left_after_guarantee, "left after the guarantee ended"),
    (Status.left_void, "left, but a fee was late"),
    (Status.claimable, "left, and can be claimed"),
    (Status.claim_missed, "left, and wasn't claimed in time"),
  )

  chain = ChainReport { ..empty_chain(), hires: [HireReport { id: "ann", salary: 100, status }] }
  expect render(Report { ..empty_report(), chains: [chain] }).ends_with("100.00  {words}\n")
}

test "each of an agency's totals has its own column" {
  acme = AgencyReport {
    agency: "Acme",
    net_fee: Total { cents: 2_000_000 },
    we_owe: Total { cents: 123_450 },
    owes_us: Total { cents: 5 },
    usable_credit: Total { cents: 300_000 },
  }

  expect render(Report { ..empty_report(), agencies: [acme, AgencyReport { agency: "Birch" }] })
    == """
      As of 2027-01-31

      Agencies
      agency    net fee    we owe  owes us  usable credit
      Acme    20,000.00  1,234.50     0.05       3,000.00
      Birch        0.00      0.00     0.00           0.00

      """
}
