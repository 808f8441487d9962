import ./samples { standard }

expect standard().fee_on(100_000) == 20_000

test "a full refund lasts to the guarantee's last day" {
  expect standard().refund_of(900, days_served: 89) == 900
  expect standard().refund_of(900, days_served: 90) == 0
}

test "a pro rata refund falls each day" {
  terms = Terms { ..standard(), refund_scale: :pro_rata }
  expect [0, 30, 89, 90].map(served => terms.refund_of(900, served)) == [900, 600, 10, 0]
}

test "a step includes its last day" {
  steps: Steps = [Step { through_day: 30, percent: 100 }, Step { through_day: 60, percent: 50 }]
  terms = Terms { ..standard(), refund_scale: :steps(steps) }
  expect [29, 30, 59, 60].map(served => terms.refund_of(900, served)) == [900, 450, 450, 0]
}

test "a guarantee of no days refunds nothing" {
  terms = Terms { ..standard(), guarantee_days: 0, refund_scale: :pro_rata }
  expect terms.refund_of(900, days_served: 0) == 0
}

test "a layoff is excluded whatever the terms list" {
  terms = Terms { ..standard(), also_excluded: [:death] }
  expect Reason.all.filter(reason => terms.excludes(reason)) == [:layoff, :death]
}
