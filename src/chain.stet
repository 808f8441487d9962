// One position that an agency fills: the first hire, and each replacement after them.
import time { Date }
import ./account { Account, Occasion, refunded_hires }
import ./careers { Career, Exit, Outcome, Phase, subject_of }
import ./credits { Wallet }
import ./debts { Side }
import ./guarantee { Denial, JudgedDeparture, Remedy, is_covered }
import ./history { Claim, Correction, Departure, Event, Leave, ReplacementOffer, Start, Transfer }
import ./money { Amount }
import ./problems { Problem }
import ./service { Service }
import ./terms { Name, Reason, Terms }

pub data Hire { id: Name, salary: Amount }
pub data OpenOffer { hire: Hire, planned_start: Date }
pub data Leaver { hire: Hire, departure: JudgedDeparture }
pub data DeniedClaim { date: Date, hire: Name, remedy: Remedy, why: Denial }

// A claim for a hire who hasn't left yet. The date is the claim's own.
pub data WaitingClaim { date: Date, hire: Name, remedy: Remedy }

pub data Search {
  departure: JudgedDeparture,
  last_day: Date?,  // for an offer, or none if that's beyond the year 9999
}

// Where the chain's latest hire stands.
pub type Stage =
  | offered(planned_start: Date)
  | withdrawn
  | working(Service, waiting_claims: List<Remedy>)
  | left(JudgedDeparture)  // and no claim has been granted
  | searching(Search)
  | refunded(JudgedDeparture)

pub type Chain {
  pub readonly terms: Frozen<Terms>,
  pub readonly replaced: List<Leaver>,
  pub readonly latest: Hire,
  pub readonly stage: Stage,
  // The open offer to replace the latest hire. It may be from before their departure, which needn't
  // have opened a search. If one is open, the offer keeps it from lapsing.
  pub readonly candidate: OpenOffer? = none,
  pub readonly account: Account,
}
  claim @account.debts?.invoicing == @terms.invoicing
  claim @account.net_fee == net_fee_due(@terms, top_salary(@replaced, @latest), @stage)
  // There's at most one refund, and it's for a hire who hasn't been replaced.
  claim refunded_hires(@account.entries) == if @stage is :refunded(_) { [@latest.id] } else { [] }
  claim every leaver in @replaced { leaver.hire.id != @latest.id }
  claim every at, leaver in @replaced {
    every earlier in 0..at { @replaced[earlier].hire.id != leaver.hire.id }
  }
  claim if @candidate is some(offer) {
    offer.hire.id != @latest.id and every leaver in @replaced { leaver.hire.id != offer.hire.id }
  }
  claim if @stage is :offered(_) | :withdrawn { @replaced.is_empty() and @candidate is none }
  // Only a departure that the guarantee covers has a remedy.
  claim if @stage is :refunded(departure) { is_covered(@terms, departure) }
  claim if @stage is :searching(search) { is_covered(@terms, search.departure) }
  claim every leaver in @replaced { is_covered(@terms, leaver.departure) }
  claim every method { @continues(old self) }
  // Only a payment or a receipt counts as cash sent, or can void the guarantee for good.
  claim every method except [settle] { @account.has_sent_no_more(old @account) }
  // A refund ends the chain.
  claim every method {
    if old @stage is :refunded(_) { @stage == old @stage and @latest.id == old @latest.id }
  }

pub spec fn Chain.first_hire(self) -> Name { @replaced.first()?.hire.id else @latest.id }

pub spec fn Chain.continues(self, was: Chain) -> Bool {
  identical(@terms, was.terms) and @first_hire() == was.first_hire()
}

pub spec fn Chain.has_only(self, first: Career) -> Bool {
  @latest.id == first.id
    and @replaced.is_empty()
    and @stage is :offered(_)
    and @career_of(first.id) == first
}

// Returns what the chain has stored about a hire, or none if they aren't in it.
pub spec fn Chain.career_of(self, id: Name) -> Career? {
  if id == @latest.id { return @latest_career() }
  if @candidate is some(offer) and offer.hire.id == id {
    return @career(offer.hire, @replaced.size + 1, :offered(offer.planned_start, @latest.id))
  }

  at = @replaced.find_where(leaver => leaver.hire.id == id) else return none
  @career(@replaced[at].hire, at, phase_after(@replaced[at].departure, :replaced))
}

spec fn Chain.latest_career(self) -> Career {
  Career { ..@career(@latest, @replaced.size, @stage.phase()), candidate: @candidate?.hire.id }
}

spec fn Chain.career(self, hire: Hire, predecessors: Int, phase: Phase) -> Career {
  Hire { id, salary } = hire
  Career { id, terms: @terms, first_hire: @first_hire(), predecessors, salary, phase }
}

spec fn Stage.phase(self) -> Phase {
  match self {
    :offered(planned_start) => :offered(planned_start, none)
    :withdrawn => :withdrawn
    :working(service, waiting) => :working(service.given, waiting)
    :left(departure) => phase_after(departure, :nothing)
    :searching(search) => phase_after(search.departure, :searching(search.last_day))
    :refunded(departure) => phase_after(departure, :refunded)
  }
}

spec fn phase_after(departure: JudgedDeparture, outcome: Outcome) -> Phase {
  JudgedDeparture { last_day, reason, days_served, was_void } = departure
  :left(Exit { last_day, reason, days_served, was_void }, outcome)
}

pub spec fn Chain.leads_up_to(self, day: Date) -> Bool {
  :working(service, _) = @stage else return true
  service.given.leads_up_to(day)
}

pub spec fn Chain.allows(self, event: Event) -> Bool {
  @career_of(subject_of(event)) is some(career) and career.allows(event, id => @career_of(id))
}

// Whether the chain's hires have changed in just the way that the event says. Nothing is promised
// of an event from before the latest start, leave or return.
pub spec fn Chain.has_recorded(self, was: Chain, event: Event) -> Bool {
  opaque

  if not was.leads_up_to(event.date) { return true }
  every id: Name { @career_of(id) == was.career_after(event, id) }
}

// Whether the chain's hires have changed only by the passing of time.
pub spec fn Chain.has_waited(self, was: Chain, today: Date) -> Bool {
  every id: Name { @career_of(id) == was.career_of(id)?.on(today) }
}

pub spec fn Chain.career_after(self, event: Event, id: Name) -> Career? {
  if id == event.hire and event.fact is :replacement_offer(offer) {
    (try @career_of(offer.replaces)).successor(id, offer.salary, offer.planned_start)
  } else {
    (try @career_of(id)).then(event, @has_late_fee(event.date)).if_listed()
  }
}

// Whether the wallet has gained and lost just the credit that the chain's new entries show.
spec fn Chain.keeps_balance(self, was: Chain, wallet: Wallet, wallet_was: Wallet) -> Bool {
  @account.keeps_balance(was.account, @terms.agency, wallet, wallet_was)
}

fn top_salary(replaced: [Leaver], latest: Hire) -> Amount {
  claim result >= latest.salary and every leaver in replaced { result >= leaver.hire.salary }
  claim result == latest.salary or any leaver in replaced { result == leaver.hire.salary }

  best_paid = replaced.max_by(leaver => leaver.hire.salary) else return latest.salary
  max(best_paid.hire.salary, latest.salary)
}

// A chain costs one fee. So a replacement who earns more costs the difference, and one who earns
// less brings nothing back, which would be a refund as well as a replacement.
fn net_fee_due(terms: Terms, salary: Amount, stage: Stage) -> Amount {
  claim result <= terms.fee_on(salary)
  claim if stage is :offered(_) | :withdrawn { result == 0 }
  claim if stage is :working(_, _) | :left(_) | :searching(_) { result == terms.fee_on(salary) }

  fee = terms.fee_on(salary)
  match stage {
    :offered(_) | :withdrawn => 0
    :working(_, _) | :left(_) | :searching(_) => fee
    :refunded(departure) => fee - terms.refund_of(fee, departure.days_served)
  }
}

pub fn Chain.new(take terms: Frozen<Terms>, offer: OpenOffer) -> Chain {
  claim result.has_only(
    Career.first(offer.hire.id, old terms, offer.hire.salary, offer.planned_start)
  )

  stage = Stage.offered(offer.planned_start)
  account = Account.new(terms.invoicing)
  Chain { terms, replaced: [], latest: offer.hire, stage, account }
}

// If a replacement withdraws after the search's last day, the search lapses at once.
pub fn Chain.withdraw(edit self, id: Name, today: Date, edit wallet: Wallet) {
  spec event = Event { date: today, hire: id, fact: :withdrawal }

  claim succeeds == (old self).allows(event)
  claim if succeeds { @has_recorded(old self, event) }
  claim @keeps_balance(old self, wallet, old wallet)
  claim if succeeds and old @candidate is not none {
    if old @stage is :searching(search) and search.is_overdue(today) {
      @has_refunded(old self, search.departure, today)
    } else {
      identical(self, Chain { ..old self, candidate: none }) and identical(wallet, old wallet)
    }
  }

  if @candidate is some(offer) and offer.hire.id == id {
    @candidate = none
    @refund_lapsed_search(today, edit wallet)
  } else if id == @latest.id and @stage is :offered(_) {
    @stage = :withdrawn
  } else {
    fail Problem.no_open_offer
  }
}

// Returns the first hire's offer until they start, and after that any to replace the latest hire.
pub fn Chain.open_offer(self) -> OpenOffer? {
  :offered(planned_start) = @stage else return @candidate
  OpenOffer { hire: @latest, planned_start }
}

// Whether the latest hire has left with no search, so that nobody can start in their place.
pub fn Chain.opened_no_search(self) -> Bool { @stage is :left(_) | :refunded(_) }

// The fee is charged on the actual start, and is on the salary that the hire starts with. A
// replacement can start only while a search is open.
pub fn Chain.start(edit self, id: Name, today: Date, new_salary: Amount?, edit wallet: Wallet) {
  spec event = Event { date: today, hire: id, fact: :start(Start { salary: new_salary }) }

  claim succeeds == (old self).allows(event)
  claim if succeeds { @has_recorded(old self, event) }
  claim @keeps_balance(old self, wallet, old wallet)
  claim wallet.expired_total(today) == (old wallet).expired_total(today)

  if @candidate is some(offer) and offer.hire.id == id {
    if @opened_no_search() { fail Problem.cannot_replace }
    :searching(search) = @stage else fail Problem.no_search
    @replaced.push(Leaver { hire: @latest, departure: search.departure })
    @latest = offer.hire
    @candidate = none
  } else if id != @latest.id or @stage is not :offered(_) {
    fail Problem.no_open_offer
  }

  if new_salary is some(salary) { @latest.salary = salary }
  @stage = :working(Service.new(today), [])

  due = net_fee_due(@terms, top_salary(@replaced, @latest), @stage)
  @account.adjust_to(due, Occasion { terms: @terms, hire: id, date: today }, edit wallet)
}

pub fn Chain.correct_salary(edit self, id: Name, today: Date, salary: Amount, edit wallet: Wallet) {
  spec event = Event { date: today, hire: id, fact: :correction(Correction { salary }) }

  claim succeeds == (old self).allows(event)
  claim if succeeds { @has_recorded(old self, event) }
  claim @keeps_balance(old self, wallet, old wallet)
  claim wallet.expired_total(today) == (old wallet).expired_total(today)
    or (@account.net_fee > old @account.net_fee and (old @account).has_credit_in(old wallet))

  // Correcting a replacement's open offer moves no money.
  claim if (old @candidate)?.hire.id == id {
    identical(@account, old @account) and identical(wallet, old wallet)
  }

  if id == @latest.id and @stage is not :withdrawn {
    @latest.salary = salary
  } else if @replaced.find_where(leaver => leaver.hire.id == id) is some(at) {
    @replaced[at].hire.salary = salary
  } else if edit @candidate is some(offer) and offer.hire.id == id {
    offer.hire.salary = salary
  } else {
    fail Problem.offer_withdrawn
  }

  due = net_fee_due(@terms, top_salary(@replaced, @latest), @stage)
  occasion = Occasion { terms: @terms, hire: id, date: today, is_correction: true }
  @account.adjust_to(due, occasion, edit wallet)
}

fn Chain.has_started(self, id: Name) -> Bool {
  if id == @latest.id { return @stage is not :offered(_) | :withdrawn }
  @replaced.any(leaver => leaver.hire.id == id)
}

// A leave after the hire's departure is ignored.
pub fn Chain.take_leave(edit self, id: Name, first_day: Date, last_day: Date?) {
  spec event = Event { date: first_day, hire: id, fact: :leave(Leave { last_day }) }

  claim succeeds == (old self).allows(event)
  claim if succeeds { @has_recorded(old self, event) }

  if last_day is some(last) and last < first_day { fail Problem.leave_ends_early }
  if not @has_started(id) { fail Problem.not_started }
  if id == @latest.id and @terms.leave_pauses_guarantee and edit @stage is :working(service, _) {
    service.pause(first_day, last_day)
  }
}

// A return after the hire's departure is ignored.
pub fn Chain.return_to_work(edit self, id: Name, today: Date) {
  spec event = Event { date: today, hire: id, fact: :back_at_work }

  claim succeeds == (old self).allows(event)
  claim if succeeds { @has_recorded(old self, event) }

  if not @has_started(id) { fail Problem.not_started }
  if id == @latest.id and edit @stage is :working(service, _) { service.resume(today) }
}

// Records a payment by us, or a receipt from the agency. The hire may have left.
pub fn Chain.settle(edit self, id: Name, today: Date, payer: Side, amount: Amount) {
  spec event = Event {
    date: today,
    hire: id,
    fact: if payer is :us { :payment(Transfer { amount }) } else { :receipt(Transfer { amount }) },
  }

  claim succeeds == (old self).allows(event)
  claim if succeeds { @has_recorded(old self, event) }
  claim if succeeds {
    @account.sent == (old @account.sent).plus(payer, amount.units)
  }

  // Paying in time voids nothing, and paying late never restores a guarantee.
  claim @has_late_fee(today) == (old self).has_late_fee(today)
  claim if (old @account.debts)?.was_paid_late == true { @account.debts?.was_paid_late == true }

  if not @has_started(id) { fail Problem.not_started }
  @account.settle(payer, amount, id, today)
}

pub spec fn Chain.has_late_fee(self, today: Date) -> Bool {
  @account.debts is some(owed) and owed.has_late_fee(today)
}

// Whether a late fee voids the guarantee of whoever is employed today.
pub fn Chain.is_void(self, today: Date) -> Bool {
  @account.debts is some(owed) and owed.is_guarantee_void(today)
}

// The waiting claims are then taken as if they were made that day. Returns those that are denied.
pub fn Chain.depart(
  edit self,
  id: Name,
  last_day: Date,
  reason: Reason,
  edit wallet: Wallet,
) -> List<DeniedClaim> {
  spec event = Event { date: last_day, hire: id, fact: :departure(Departure { reason }) }

  claim succeeds == (old self).allows(event)
  claim if succeeds { @has_recorded(old self, event) }
  claim @keeps_balance(old self, wallet, old wallet)
  claim if succeeds { @has_left(old self, last_day) }

  if id != @latest.id { fail Problem.not_employed }
  :working(service, waiting) = copy @stage else fail Problem.not_employed
  days_served = service.days_before(last_day)
  departure = JudgedDeparture { last_day, reason, days_served, was_void: @is_void(last_day) }
  spec exit = Exit { last_day, reason, days_served, was_void: departure.was_void }
  spec career = @latest_career()
  @stage = :left(departure)

  var denied = List<DeniedClaim>()
  for at, remedy in waiting {
    invariant @stage.phase() == :left(exit, career.outcome_on_last_day(exit, waiting[..at]))
    invariant @continues(old self) and @has_left(old self, last_day)
    invariant @keeps_balance(old self, wallet, old wallet)
    invariant @account.has_sent_no_more(old @account)

    if @decide_claim(last_day, remedy, edit wallet) is some(why) {
      denied.push(DeniedClaim { date: last_day, hire: id, remedy, why })
    }
  }

  denied
}

// Whether the latest hire has left, and no money has moved but their refund on that day.
spec fn Chain.has_left(self, was: Chain, last_day: Date) -> Bool {
  match @stage {
    :refunded(departure) => @has_refunded(was, departure, last_day)
    :left(_) | :searching(_) => identical(self, Chain { ..was, stage: @stage })
    else => false
  }
}

// Returns why a first claim on the latest hire's departure would be denied, if it would.
pub fn Chain.denial(self, departure: JudgedDeparture, remedy: Remedy, today: Date) -> Denial? {
  guarantee.denial(@terms, departure, @replaced.size, remedy, today)
}

// Returns what the latest hire's departure is worth, if it hasn't been refunded yet.
pub fn Chain.refund_for(self, departure: JudgedDeparture) -> Amount {
  @terms.refund_of(@account.net_fee, departure.days_served)
}

// Returns why the claim is denied, or none if it's granted or has to wait for the departure.
pub fn Chain.make_claim(
  edit self,
  id: Name,
  today: Date,
  remedy: Remedy,
  edit wallet: Wallet,
) -> Denial? {
  spec event = Event { date: today, hire: id, fact: :guarantee_claim(Claim { remedy }) }

  claim succeeds == (old self).allows(event)
  claim if succeeds { @has_recorded(old self, event) }
  claim @keeps_balance(old self, wallet, old wallet)
  claim if fails or result is not none { identical(self, old self) }
  claim if id == old @latest.id and old @stage is :left(departure) {
    succeeds and result == guarantee.denial(@terms, departure, @replaced.size, remedy, today)
  }

  // A claim that has to wait changes nothing else.
  claim if id == old @latest.id and old @stage is :working(service, _) {
    succeeds
      and result is none
      and @stage is :working(same_service, _)
      and identical(same_service, service)
      and identical(self, Chain { ..old self, stage: @stage })
      and identical(wallet, old wallet)
  }

  claim if succeeds and result is none and old @stage is not :working(_, _) {
    old @stage is :left(_)
      and if remedy is :refund { @stage is :refunded(_) } else { @stage is :searching(_) }
  }

  // A granted claim pays the whole refund, or else opens a search for as long as the terms say.
  claim if succeeds and result is none and old @stage is :left(departure) {
    match remedy {
      :refund => @has_refunded(old self, departure, today)
      :replacement => identical(@account, old @account)
        and @terms.replacement is some(rules)
        and @stage == :searching(Search { departure, last_day: today.plus_days(rules.search_days) })
    }
  }

  if not @has_started(id) { fail Problem.not_started }
  if id == @latest.id and edit @stage is :working(_, waiting) {
    waiting.push(remedy)
    return none
  }

  if id != @latest.id { return :already_claimed }
  @decide_claim(today, remedy, edit wallet)
}

// Grants a claim for the latest hire, or returns why it's denied.
fn Chain.decide_claim(edit self, today: Date, remedy: Remedy, edit wallet: Wallet) -> Denial? {
  proved require @stage is :left(_) | :searching(_) | :refunded(_)

  :left(departure) = @stage else return :already_claimed
  denial = @denial(departure, remedy, today)
  if denial is not none { return denial }
  match remedy {
    :refund => @refund(departure, today, edit wallet)
    :replacement => {
      rules = @terms.replacement else panic("a replacement is granted only if the terms have one")
      @stage = :searching(Search { departure, last_day: today.plus_days(rules.search_days) })
    }
  }

  none
}

pub fn Chain.offer_replacement(edit self, replaces: Name, today: Date, offer: OpenOffer) {
  spec details = ReplacementOffer {
    replaces,
    salary: offer.hire.salary,
    planned_start: offer.planned_start,
  }

  spec event = Event { date: today, hire: offer.hire.id, fact: :replacement_offer(details) }

  claim succeeds == ((old self).allows(event) and (old self).career_of(event.hire) is none)
  claim if succeeds { @has_recorded(old self, event) }
  claim if succeeds { identical(self, Chain { ..old self, candidate: offer }) }

  if replaces != @latest.id or not @seeks_replacement(today) { fail Problem.no_search }
  if @candidate is not none { fail Problem.search_has_offer }

  id = offer.hire.id
  if id == @latest.id or @replaced.any(leaver => leaver.hire.id == id) {
    fail Problem.duplicate_hire
  }

  @candidate = offer
}

// Whether a search for the latest hire's replacement is open, or a claim for one is waiting.
fn Chain.seeks_replacement(self, today: Date) -> Bool {
  match @stage {
    :working(_, waiting) => waiting.has(:replacement)
    :searching(search) => @candidate is not none or not search.has_ended(today)
    else => false
  }
}

pub spec fn Search.is_overdue(self, today: Date) -> Bool {
  @last_day is some(last_day) and today > last_day
}

// Whether the chain's search has found nobody by this day, and its refund hasn't been paid.
pub spec fn Chain.is_owed_refund(self, today: Date) -> Bool {
  @stage is :searching(search) and @candidate is none and search.is_overdue(today)
}

fn Search.has_ended(self, today: Date) -> Bool { @last_day is some(last_day) and last_day < today }

// A search that has found nobody yields the refund instead.
pub fn Chain.refund_lapsed_search(edit self, today: Date, edit wallet: Wallet) {
  claim @has_waited(old self, today)
  claim @keeps_balance(old self, wallet, old wallet)
  claim if (old self).is_owed_refund(today) and old @stage is :searching(search) {
    @has_refunded(old self, search.departure, today)
  } else {
    identical(self, old self) and identical(wallet, old wallet)
  }

  if @candidate is none and @stage is :searching(search) and search.has_ended(today) {
    @refund(search.departure, today, edit wallet)
  }
}

// Whether all that has changed is that the departure was refunded today, by the terms' scale.
spec fn Chain.has_refunded(self, was: Chain, departure: JudgedDeparture, today: Date) -> Bool {
  amount = was.terms.refund_of(was.account.net_fee, departure.days_served)
  @stage == :refunded(departure)
    and @account.has_added(was.account, :refund, amount.units, was.latest.id, today)
    and @latest == was.latest
    and @replaced == was.replaced
}

fn Chain.refund(edit self, departure: JudgedDeparture, today: Date, edit wallet: Wallet) {
  proved require @stage is :left(_) | :searching(_) and is_covered(@terms, departure)

  amount = @refund_for(departure)
  @account.refund(amount, Occasion { terms: @terms, hire: @latest.id, date: today }, edit wallet)
  @stage = :refunded(departure)
}
