// Checks that a measured stage that stays busy and finishes nothing isn't given more workers.
import adviser { Advice, Cause, Settings }
import ./helpers { Lone, is_about }

fn is_short(plan: Advice, cause: Cause, achievable: F64) -> Bool {
  plan.outlook is :short([only]) and only.cause == cause and is_about(only.achievable, achievable)
}

test "a hung stage stops growing after twice its latest stretch, until it ends another" {
  var lone = Lone(10, Settings {})
  lone.run_at(100)
  for workers in [20, 30] {
    lone.run_at(0)
    expect lone.ask(1000.0).stages[0].workers == workers
  }

  for hung in 3..=10 {
    lone.run_at(0)
    plan = lone.ask(1000.0)
    expect plan.stages[0].workers == 10
    expect is_short(plan, :diminishing_returns, 1000.0 / F64(1 + hung))
  }

  for _ in 0..2 { lone.run_at(100) }
  plan = lone.ask(1000.0)
  expect plan.stages[0].workers == 10 and plan.outlook == :met
}
