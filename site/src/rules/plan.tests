expect count_times.size == 31 and count_times[0] == at(6, 30) and count_times[30] == at(21, 30)

test "a count is added once, and there are never more than four" {
  var plan = Plan { closes_at: 200, counts: [] }
  for time in [90, 90, 30, 60, 120, 150] { plan.add_count(time, all_free) }
  expect plan.counts == [90, 30, 60, 120]
}

test "a count moves past another, but not onto it" {
  var plan = Plan { closes_at: 200, counts: [30, 60] }
  plan.move_count(30, 60, all_free)
  expect plan.counts == [30, 60]
  plan.move_count(30, 90, all_free)
  expect plan.counts == [90, 60]
}

test "a count that has been removed can't be moved, or removed again" {
  var plan = Plan { closes_at: 200, counts: [30, 60] }
  plan.remove_count(30)
  plan.remove_count(30)
  plan.move_count(30, 90, all_free)
  expect plan.counts == [60]
}

test "a rota that was found for the other choice of timers isn't used" (has_timers: Bool) {
  var plan = Plan(200, [30], has_timers: has_timers)
  expect not plan.use_rota(Plan(200, [60], has_timers: not has_timers), all_free)
  expect plan == Plan(200, [30], has_timers: has_timers)
}

expect Plan(200, [60]).free_time_near(65, all_free) == 90
  and Plan(200, []).free_time_near(960, all_free) == 930

expect Plan(200, [30, 60]).is_same_as(Plan(200, [60, 30]))
expect Plan(190, []).summary() == "FULL at 190, no hand counts"
expect Plan(190, [], has_timers: true).summary() == "FULL at 190, no hand counts, barrier timers"

expect Plan(190, [90, 30], has_timers: true).summary()
  == "FULL at 190, hand counts at 06:30, 07:30, barrier timers"

expect not Plan(200, [30]).is_same_as(Plan(200, [30], has_timers: true))
