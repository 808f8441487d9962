// A slow, plain model of the rules in README.md and NOTES.md. It lives through one day at a time,
// and counts in whole cents. It calls none of the library's logic. histories.tests draws its
// events, and comparison.tests holds the library to its answers.
import time { Date }
import ../chain { DeniedClaim }
import ../credits { Credit }
import ../deadlines { Deadline }
import ../debts { Side }
import ../guarantee { Denial, Remedy }
import ../history { Event, History }
import ../money { Amount, Money }
import ../problems { Problem }
import ../report { DebtReport, Status }
import ../samples { day }
import ../terms { Reason, Terms }

pub data Person {
  id: Text,
  salary: Int,
  planned_start: Int,
  status: Status = :offered,
  served: Int = 0,
  leaves_through: List<Int> = [],  // the last day of each leave that pauses the guarantee
  left_on: Int = 0,
}

pub data Bill { side: Side, hire: Text, kind: debts.Kind, due: Int, cents: Int }

pub data Position {
  terms: Terms,
  people: List<Person>,  // all who started, or else the first offer
  candidate: Person? = none,
  search_through: Int = 0,
  held: Int = 0,
  cash: Int = 0,
  // Whether each cent of the fee was cash when it last moved. Those from `cents_charged` on came
  // back as an overpayment.
  was_cash: List<Bool> = [],
  // For each cent that a credit paid, the days that the credit had left.
  days_left: List<Int> = [],
  // For each cent that came back as credit, and hasn't been paid again, its voucher.
  came_back_as: List<Int?> = [],
  cents_charged: Int = 0,
  ledger: List<Text> = [],
  bills: List<Bill> = [],  // every debt that either side has had, oldest first
  paid_a_fee_late: Bool = false,
}

pub data Voucher { agency: Text, hire: Text, issued: Int, through: Int, worth: Int, cents: Int }

pub data Model {
  today: Int = 0,
  history: History,
  positions: List<Position> = [],
  vouchers: List<Voucher> = [],
  waiting: List<chain.WaitingClaim> = [],
  denied: List<DeniedClaim> = [],
}

const never_expires = 1_000_000  // as a credit's last day, or its days left
const no_end = 1_000_000         // as a leave's last day

pub fn amount(cents: Int) -> Amount { Money.units(cents) }

fn number_of(date: Date) -> Int { time.days_between(day(0), date) }

fn rounded(numerator: Int, denominator: Int) -> Int {
  (2 * numerator + denominator) / (2 * denominator)
}

pub fn Model.new(take terms: List<Terms>) -> Model {
  Model { history: History { terms, events: [] } }
}

fn Person.offered(id: Text, salary: Amount, planned_start: Date) -> Person {
  Person { id, salary: salary.units, planned_start: number_of(planned_start) }
}

fn Person.away_through(self) -> Int { @leaves_through.max() else 0 }

fn Person.status_on(self, today: Int) -> Status {
  if @status is :offered and @planned_start < today { :start_overdue } else { @status }
}

pub fn Person.has_left(self) -> Bool {
  @status is not :offered | :withdrawn | :guaranteed | :guarantee_ended
}

pub fn Position.last(self) -> edit Person { @people[@people.size - 1] }

fn Position.person(self, hire: Str) -> edit Person {
  @people[@people.find_where(person => person.id == hire) else panic("no such hire")]
}

pub fn Position.everyone(self) -> List<Person> {
  if @candidate is some(candidate) { @people + [candidate] } else { @people }
}

fn Position.refund_of(self, fee: Int) -> Int {
  served = @last().served
  match @terms.refund_scale {
    :full => fee
    :pro_rata => rounded(fee * (@terms.guarantee_days - served), @terms.guarantee_days)
    :steps(steps) => {
      reaching = steps.filter(step => step.through_day >= served + 1)
      rounded(fee * (reaching.min_by(step => step.through_day)?.percent.units else 0), 10_000)
    }
  }
}

fn Position.allows(self, remedy: Remedy) -> Bool {
  rules = @terms.replacement else return remedy is :refund
  if rules.limit == @people.size - 1 { return remedy is :refund }
  is_zero_percent = @refund_of(10_000) == 0
  remedy is :replacement or not (rules.comes_first or is_zero_percent)
}

fn Position.denial(self, person: Person, remedy: Remedy) -> Denial? {
  match person.status {
    :excluded => :excluded_reason
    :left_after_guarantee => :after_guarantee
    :left_void => :paid_late
    :claim_missed => :too_late
    :searching | :replaced | :refunded => :already_claimed
    :claimable if @allows(remedy) => none
    :claimable => if remedy is :refund { :replacement_first } else { :no_replacement }
    else => panic("the model only decides claims for those who have left")
  }
}

pub fn Position.owed_by(self, side: Side) -> Int {
  @bills.sum(bill => if bill.side == side { bill.cents } else { 0 })
}

// Takes the new bill off the other side's, and adds what's left of it. Cash that was sent is a bill
// of kind `excess` for the side that got it.
fn Position.bill(edit self, side: Side, hire: Str, kind: debts.Kind, cents: Int, today: Int) {
  invoicing = @terms.invoicing else return
  var rest = cents
  for n in 0..@bills.size {
    at = if kind is :excess { n } else { @bills.size - 1 - n }
    edit bill = @bills[at]
    if bill.side == side { continue }
    part = min(rest, bill.cents)
    if kind is :excess and part > 0 and bill.kind is :fee | :top_up and bill.due < today {
      @paid_a_fee_late = true
    }

    bill.cents -= part
    rest -= part
  }

  @bills.push(Bill { side, hire, kind, due: today + invoicing.payment_days, cents: rest })
}

fn Position.is_void(self, today: Int) -> Bool {
  is_behind =
    @bills.any(bill => bill.cents > 0 and bill.kind is :fee | :top_up and bill.due < today)
  @terms.invoicing?.late_payment_voids == true and (is_behind or @paid_a_fee_late)
}

pub fn Position.status_of(self, person: Person, today: Int) -> Status {
  if person.status is :guaranteed and @is_void(today) {
    :guarantee_void
  } else if @candidate?.id == person.id
      and @last().has_left()
      and @last().status is not :searching {
    :cannot_replace
  } else {
    person.status_on(today)
  }
}

// Returns what the agency should hold.
fn Position.fee_due(self) -> Int {
  top_salary = @people.map(person => person.salary).max() else panic("there's a hire")
  fee = rounded(top_salary * @terms.fee_percent.units, 10_000)
  match @last().status {
    :offered => 0
    :refunded => fee - @refund_of(fee)
    else => fee
  }
}

fn Position.enter(edit self, hire: Str, kind: debts.Kind, cash: Int, credit: Int, today: Int) {
  @ledger.push("{day(today)} {hire} {kind.name} {cash} {credit}")
  if kind is :fee | :top_up {
    @bill(:us, hire, kind, cash, today)
    @held += cash + credit
    @cash += cash
  } else {
    @bill(:agency, hire, kind, cash, today)
    @held -= cash + credit
    @cash = min(@cash - cash, @held)  // Cash that came back as credit stays credit.
  }
}

fn Model.adjust_fee(edit self, edit position: Position, hire: Str, is_correction: Bool) {
  owed = position.fee_due() - position.held
  if owed > 0 { @charge(edit position, hire, owed, is_correction) }
  if owed < 0 { @return_overpayment(edit position, hire, -owed) }
}

fn Model.charge(edit self, edit position: Position, hire: Str, cents: Int, is_correction: Bool) {
  credit = @charge_cents(edit position, cents, is_correction)
  kind: debts.Kind = if position.ledger.is_empty() { :fee } else { :top_up }
  position.enter(hire, kind, cents - credit, credit, @today)
}

fn Model.return_overpayment(edit self, edit position: Position, hire: Str, cents: Int) {
  var credit_by_days = Map<Int, Int>()
  cash = position.give_back_cents(cents, edit credit_by_days)
  for days, worth in credit_by_days {
    position.note_voucher(@vouchers.size, days, cents)
    @issue(position.terms.agency, hire, worth, days)
  }

  position.enter(hire, :overpayment, cash, cents - cash, @today)
}

fn Model.refund(edit self, edit position: Position) {
  position.last().status = :refunded
  hire = position.last().id
  cents = position.held - position.fee_due()
  var cash = min(cents, position.cash)
  if position.terms.refund_as is :credit { cash = min(cash, position.owed_by(:us)) }
  @issue(position.terms.agency, hire, cents - cash, position.new_credit_days())
  position.enter(hire, :refund, cash, cents - cash, @today)
}

fn Model.issue(edit self, agency: Str, hire: Str, cents: Int, days: Int) {
  through = if days == never_expires { never_expires } else { @today + days }
  @vouchers.push(Voucher { agency, hire, issued: @today, through, worth: cents, cents })
}

// Charges one cent at a time, and returns how many were met by credit.
fn Model.charge_cents(edit self, edit position: Position, cents: Int, is_correction: Bool) -> Int {
  from = position.cents_charged
  position.cents_charged += cents
  position.was_cash.grow_to(position.cents_charged, false)
  position.days_left.grow_to(position.cents_charged, 0)
  position.came_back_as.grow_to(position.cents_charged, none)
  var spent = List<Int>()
  for edit number in position.came_back_as[from..from + cents] {
    edit voucher = @vouchers[number.take() else continue]
    if is_correction and voucher.cents > 0 {
      voucher.cents -= 1
      spent.push(voucher.days_after(voucher.issued))
    }
  }

  edit paying = position.was_cash[from..from + cents]
  spent += @spend(position.terms.agency, paying.count(is_cash => not is_cash) - spent.size)
  var credit = 0
  for at, edit is_cash in paying {
    if not is_cash and credit < spent.size {
      position.days_left[from + at] = spent[credit]
      credit += 1
    } else {
      is_cash = true
    }
  }

  credit
}

fn Position.new_credit_days(self) -> Int { @terms.credit_days else never_expires }

// Gives back one cent at a time, the latest first, and returns how many came back as cash. The
// others are counted by how many days they last.
fn Position.give_back_cents(edit self, cents: Int, edit credit_by_days: Map<Int, Int>) -> Int {
  var cash = 0
  for _ in 0..cents {
    @cents_charged -= 1
    if not @was_cash[@cents_charged] {
      credit_by_days.increment(@days_left[@cents_charged])
    } else if cash < @cash {
      cash += 1
    } else {
      credit_by_days.increment(@new_credit_days())
      @was_cash[@cents_charged] = false
      @days_left[@cents_charged] = @new_credit_days()
    }
  }

  cash
}

// Notes which of the cents that have just come back are in the voucher that lasts these days.
fn Position.note_voucher(edit self, number: Int, days: Int, cents: Int) {
  for at in @cents_charged..@cents_charged + cents {
    if not @was_cash[at] and @days_left[at] == days { @came_back_as[at] = number }
  }
}

fn Voucher.days_after(self, date: Int) -> Int {
  if @through == never_expires { never_expires } else { @through - date }
}

// Returns the days that each cent had left, in the order in which they were spent.
fn Model.spend(edit self, agency: Str, cents: Int) -> List<Int> {
  var spent = List<Int>()
  for number in List.filled_by(@vouchers.size, n => n).sorted_by(n => @vouchers[n].through) {
    edit voucher = @vouchers[number]
    if voucher.agency != agency or voucher.through < @today { continue }
    part = min(voucher.cents, cents - spent.size)
    voucher.cents -= part
    spent.grow_by(part, voucher.days_after(@today))
  }

  spent
}

fn Model.refund_if_lapsed(edit self, edit position: Position) {
  is_open = position.last().status is :searching and position.candidate is none
  if is_open and position.search_through < @today { @refund(edit position) }
}

pub fn Model.next_day(edit self) {
  @today += 1
  for at in 0..@positions.size {
    var position = @positions[at]
    edit person = position.last()
    if person.status is :guaranteed {
      if person.away_through() < @today - 1 { person.served += 1 }
      if person.served == position.terms.guarantee_days { person.status = :guarantee_ended }
    }

    if person.status is :claimable and person.left_on + position.terms.claim_days < @today {
      person.status = :claim_missed
    }

    @refund_if_lapsed(edit position)
    @positions[at] = position
  }
}

// Takes an event of today, which mustn't contradict the history.
pub fn Model.record(edit self, event: Event) {
  @history.events.push(event)
  Event { hire, fact, .. } = event
  if fact is :offer(offer) {
    terms = @history.terms.first_where(terms => terms.id == offer.terms) else panic("no such terms")
    people: List<Person> = [Person.offered(hire, offer.salary, offer.planned_start)]
    return @positions.push(Position { terms, people })
  }

  known = if fact is :replacement_offer(offer) { offer.replaces } else { hire }
  at = @positions.find_where(position => position.everyone().any(person => person.id == known))
    else panic("no such hire")
  var position = @positions[at]
  match fact {
    :offer(_) => never
    :replacement_offer(offer) =>
      position.candidate = Person.offered(hire, offer.salary, offer.planned_start)
    :withdrawal => @withdraw(edit position)
    :start(start) => @start(edit position, start.salary)
    :correction(correction) => @correct(edit position, hire, correction.salary)
    :leave(leave) =>
      position.take_leave(hire, leave.last_day.map(last => number_of(last)) else no_end)
    :back_at_work => position.come_back(hire, @today)
    :departure(departure) => @depart(edit position, departure.reason)
    :guarantee_claim(made) => @make_claim(edit position, hire, made.remedy)
    :payment(sent) => position.bill(:agency, hire, :excess, sent.amount.units, @today)
    :receipt(sent) => position.bill(:us, hire, :excess, sent.amount.units, @today)
  }

  @positions[at] = position
}

fn Model.withdraw(edit self, edit position: Position) {
  if position.candidate.take() is none { position.last().status = :withdrawn }
  @refund_if_lapsed(edit position)
}

fn Model.start(edit self, edit position: Position, salary: Amount?) {
  if position.candidate.take() is some(candidate) {
    position.last().status = :replaced
    position.people.push(candidate)
  }

  has_guarantee = position.terms.guarantee_days > 0
  edit person = position.last()
  person.status = if has_guarantee { :guaranteed } else { :guarantee_ended }
  person.salary = salary?.units else person.salary
  hire = person.id
  @adjust_fee(edit position, hire, is_correction: false)
}

fn Model.correct(edit self, edit position: Position, hire: Str, salary: Amount) {
  if edit position.candidate is some(candidate) and candidate.id == hire {
    candidate.salary = salary.units
    return
  }

  position.person(hire).salary = salary.units
  @adjust_fee(edit position, hire, is_correction: true)
}

fn Position.take_leave(edit self, hire: Str, through: Int) {
  if not @terms.leave_pauses_guarantee or @person(hire).has_left() { return }
  edit leaves_through = @person(hire).leaves_through
  for edit earlier in leaves_through {
    if earlier == no_end { earlier = through }
  }

  leaves_through.push(through)
}

fn Position.come_back(edit self, hire: Str, today: Int) {
  if @person(hire).has_left() { return }
  for edit through in @person(hire).leaves_through {
    if through >= today { through = today - 1 }
  }
}

fn Model.depart(edit self, edit position: Position, reason: Reason) {
  is_excluded = reason is :layoff or position.terms.also_excluded.has(reason)
  is_void = position.is_void(@today)
  edit person = position.last()
  person.left_on = @today
  person.status = if is_excluded {
    :excluded
  } else if person.status is :guaranteed {
    if is_void { :left_void } else { :claimable }
  } else {
    :left_after_guarantee
  }

  hire = person.id
  for waiting in copy @waiting {
    if waiting.hire == hire { @decide(edit position, position.last(), waiting.remedy) }
  }

  @waiting.retain(waiting => waiting.hire != hire)
}

fn Model.make_claim(edit self, edit position: Position, hire: Str, remedy: Remedy) {
  person = position.person(hire)
  if person.has_left() {
    @decide(edit position, person, remedy)
  } else {
    @waiting.push(chain.WaitingClaim { date: day(@today), hire: person.id, remedy })
  }
}

fn Model.decide(edit self, edit position: Position, person: Person, remedy: Remedy) {
  if position.denial(person, remedy) is some(why) {
    @denied.push(DeniedClaim { date: day(@today), hire: person.id, remedy, why })
  } else if remedy is :replacement and position.terms.replacement is some(rules) {
    position.search_through = @today + rules.search_days
    position.last().status = :searching
  } else {
    @refund(edit position)
  }
}

pub fn Model.has_claimed_replacement(self, hire: Str) -> Bool {
  @waiting.any(waiting => waiting.hire == hire and waiting.remedy is :replacement)
}

// Returns the credits that have something left, by agency, and then the soonest to expire first.
pub fn Model.credits(self, is_usable: Bool) -> List<Credit> {
  @vouchers
    .filter(voucher => voucher.cents > 0 and (voucher.through >= @today) == is_usable)
    .sorted_by(voucher => (voucher.agency != @history.terms[0].agency, voucher.through))
    .map(voucher => Credit {
      agency: voucher.agency,
      hire: voucher.hire,
      issued: day(voucher.issued),
      expires: if voucher.through < never_expires { day(voucher.through) } else { none },
      amount: amount(voucher.worth),
      unspent: amount(voucher.cents),
    })
}

pub fn Position.debts(self, today: Int) -> List<DebtReport> {
  @bills.filter(bill => bill.cents > 0).map(bill => DebtReport {
    due: day(bill.due),
    agency: @terms.agency,
    hire: bill.hire,
    kind: bill.kind,
    owed_by: bill.side,
    amount: amount(bill.cents),
    overdue: bill.due < today,
  })
}

fn Position.deadline(self, person: Person, today: Int) -> Deadline? {
  due = Deadline { date: day(today), kind: :claim_due, agency: @terms.agency, hire: person.id }
  if person.status_on(today) is :offered {
    Deadline { ..due, date: day(person.planned_start), kind: :start_due }
  } else if person.status is :claimable {
    remedies = Remedy.all.filter(remedy => @allows(remedy))
    date = day(person.left_on + @terms.claim_days)
    Deadline { ..due, date, amount: amount(@refund_of(@held)), remedies }
  } else if person.status is :searching and @candidate is none {
    Deadline {
      ..due,
      date: day(@search_through),
      kind: :search_ends,
      amount: amount(@refund_of(@held)),
    }
  } else if @status_of(person, today) is :guaranteed and person.away_through() < no_end {
    through = max(person.away_through(), today - 1) + @terms.guarantee_days - person.served
    Deadline { ..due, date: day(through), kind: :guarantee_ends }
  } else {
    none
  }
}

// On one day, the positions' deadlines come before the credits'.
pub fn Model.deadlines(self) -> List<Deadline> {
  var all = List<Deadline>()
  for position in @positions {
    all += position.everyone().filter_map(person => position.deadline(person, @today))
    for debt in position.debts(@today) {
      if debt.owed_by is :us and not debt.overdue and debt.due is some(date) {
        DebtReport { agency, hire, .. } = debt
        all.push(Deadline { date, kind: :payment_due, agency, hire, amount: debt.amount })
      }
    }
  }

  for credit in @credits(is_usable: true) {
    Credit { agency, hire, unspent, .. } = credit
    date = credit.expires else continue
    all.push(Deadline { date, kind: :credit_expires, agency, hire, amount: unspent })
  }

  all.sorted_by(deadline => deadline.date)
}

// Returns the agency's net fee, what we owe it, what it owes us, and its usable credit.
pub fn Model.totals(self, agency: Str) -> List<Int> {
  own = @positions.filter(position => position.terms.agency == agency)
  [
    own.sum(position => position.held),
    own.sum(position => position.owed_by(:us)),
    own.sum(position => position.owed_by(:agency)),
    @credits(is_usable: true)
      .sum(credit => if credit.agency == agency { credit.unspent.units } else { 0 }),
  ]
}

// Returns none for someone who has never had an offer.
fn Model.status_of(self, hire: Str) -> Status? {
  for position in @positions {
    if position.candidate?.id == hire { return :offered }
    if position.people.first_where(person => person.id == hire) is some(person) {
      return person.status
    }
  }

  if @history.events.any(event => event.hire == hire) { :withdrawn } else { none }
}

// Returns each way in which an event of today would contradict the history.
pub fn Model.problems_with(self, event: Event) -> List<Problem> {
  var found = List<Problem>()
  status = @status_of(event.hire)
  is_offer = event.fact is :offer(_) | :replacement_offer(_)
  if not is_offer and status is none { return [:unknown_hire] }
  if is_offer and status is not none { found.push(:duplicate_hire) }

  has_started = status != :offered and status != :withdrawn
  is_employed = status == :guaranteed or status == :guarantee_ended
  match event.fact {
    :offer(offer) => if not @history.terms.any(terms => terms.id == offer.terms) {
      found.push(:unknown_terms)
    }
    :replacement_offer(offer) => if @status_of(offer.replaces) != :searching
        and not @has_claimed_replacement(offer.replaces) {
      found.push(:no_search)
    } else if @positions.any(
      held => held.last().id == offer.replaces and held.candidate is not none
    ) {
      found.push(:search_has_offer)
    }
    :start(_)
        if @positions.any(
          held => held.candidate?.id == event.hire and held.last().status is not :searching
        ) => {
      is_on_notice =
        @positions.any(held => held.candidate?.id == event.hire and not held.last().has_left())
      found.push(if is_on_notice { :no_search } else { :cannot_replace })
    }
    :withdrawal | :start(_) => if status != :offered { found.push(:no_open_offer) }
    :correction(_) => if status == :withdrawn { found.push(:offer_withdrawn) }
    :leave(leave) => {
      if not has_started { found.push(:not_started) }
      if leave.last_day is some(last) and last < event.date { found.push(:leave_ends_early) }
    }
    :back_at_work | :guarantee_claim(_) => if not has_started { found.push(:not_started) }
    :departure(_) => if not is_employed { found.push(:not_employed) }
    :payment(_) | :receipt(_) => if not has_started {
      found.push(:not_started)
    } else if @positions.any(
      held => held.terms.invoicing is none and held.people.any(person => person.id == event.hire)
    ) {
      found.push(:no_invoicing)
    }
  }

  found
}
