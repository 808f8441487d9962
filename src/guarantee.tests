import ./samples { day, standard }
import ./terms { ReplacementTerms, Step }

fn left_on(number: Count, reason: Reason = :resigned) -> JudgedDeparture {
  JudgedDeparture { last_day: day(number), reason, days_served: number - 1, was_void: false }
}

test "the guarantee includes its last day" {
  expect denial(standard(), left_on(90), 0, :refund, day(91)) is none
  expect denial(standard(), left_on(91), 0, :refund, day(91)) == :after_guarantee
}

test "a claim can be made on its deadline" {
  expect denial(standard(), left_on(10), 0, :refund, day(24)) is none
  expect denial(standard(), left_on(10), 0, :refund, day(25)) == :too_late
}

test "a layoff yields neither remedy" {
  terms = Terms { ..standard(), replacement: ReplacementTerms { search_days: 30 } }
  expect denial(terms, left_on(10, :layoff), 0, each(Remedy.all), day(10)) == :excluded_reason
}

test "a void guarantee ranks just after one that has ended" {
  (departure, why) = each(
    (left_on(91, :layoff), Denial.excluded_reason),
    (left_on(91), Denial.after_guarantee),
    (left_on(10), Denial.paid_late),
  )

  void = JudgedDeparture { ..departure, was_void: true }
  expect denial(standard(), void, 0, each(Remedy.all), day(each(departure.days_served + 1, 200)))
    == why
}

test "a replacement has to be in the terms" {
  expect denial(standard(), left_on(10), 0, :replacement, day(10)) == :no_replacement
}

test "a refund waits for a search only while a replacement can be had" {
  replacement = ReplacementTerms { search_days: 30, limit: 1, comes_first: true }
  terms = Terms { ..standard(), replacement }
  expect denial(terms, left_on(10), 0, :refund, day(10)) == :replacement_first
  expect denial(terms, left_on(10), 0, :replacement, day(10)) is none
  expect denial(terms, left_on(10), 1, :refund, day(10)) is none
  expect denial(terms, left_on(10), 1, :replacement, day(10)) == :no_replacement
}

test "a step of 0% puts a replacement first, until the chain's limit is reached" {
  terms = Terms {
    ..standard(),
    refund_scale: :steps([
      Step { through_day: 10, percent: 0 },
      Step { through_day: 20, percent: 0.01 },
    ]),
    replacement: ReplacementTerms { search_days: 30, limit: 1 },
  }

  expect denial(terms, left_on(10), 0, :refund, day(11)) == :replacement_first
  expect denial(terms, left_on(10), 1, :refund, day(11)) is none
  expect denial(terms, left_on(11), 0, :refund, day(11)) is none
}
