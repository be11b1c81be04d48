test "evenness gets the first tenth of an effort" {
  var effort = Effort(100)
  effort.spend(9)
  expect effort.has_steps_for_evenness()
  effort.spend(1)
  expect not effort.has_steps_for_evenness()
  effort.spend(89)
  expect not effort.is_used_up()
  effort.spend(1)
  expect effort.is_used_up()
}

// Returns the share that each job is given, if they spend these steps.
fn shares(allowed: Int, spending: [Int], least_share: Int = 0) -> List<Int> {
  var budget = Budget(allowed, spending.size, least_share), given = List<Int>()
  for spent in spending {
    given.push(budget.next_share())
    budget.finish_job(spent)
  }

  given
}

test "later jobs get what earlier ones spare, and pay for what they overspend" {
  expect shares(90, [30, 30, 30]) == [30, 30, 30]
  expect shares(90, [10, 0, 5]) == [30, 40, 80]
  expect shares(90, [50, 45, 0]) == [30, 20, -5]
}

test "a job gets the least share while the steps last" {
  expect shares(90, [50, 40, 0], least_share: 50) == [50, 40, 0]
}
