pub fn step(cost: Amount, stage: Stage = :waiting) -> Step {
  Step { title: "A step", reason: "", quoted: cost, cost, stage }
}

fn stages(ceiling: Amount, steps: [Step]) -> List<Stage> {
  plan_for(ceiling, steps).steps.map(it => it.stage)
}

test "a step that fits to the cent is cleared, and one that's a cent over waits" {
  expect stages(100, [step(60), step(40)]) == [:cleared, :cleared]
  expect stages(100, [step(60), step(40.01)]) == [:cleared, :waiting]
  expect stages(0, [step(0)]) == [:cleared]
  expect stages(0, []).is_empty()
}

test "a cheap step doesn't pass a dear one, even if it's free" {
  expect stages(100, [step(150), step(10), step(0)]) == [:waiting, :waiting, :waiting]
}

test "a withdrawn step takes no room, and holds nothing up" {
  expect stages(100, [step(150, :withdrawn), step(100)]) == [:withdrawn, :cleared]
}

test "started work keeps its share, wherever it is in the order" {
  expect stages(100, [step(60, :cleared), step(50, :started)]) == [:waiting, :started]
}

test "each total counts its own stages" {
  steps = [
    step(1, :finished), step(2, :started), step(4, :cleared), step(8, :waiting),
    step(16, :withdrawn), step(32, :dropped),
  ]

  expect (spent(steps), billed(steps), cleared(steps), planned(steps)) == (1, 3, 7, 15)
}

test "a step is cleared just when it fits with all that's started or ahead of it" (
  drawn: List<(u8, Stage)>,
  spare: u8,
) {
  steps = drawn.map(((cost, stage)) => step(Usd(cost % 20), stage))
  plan = plan_for(billed(steps) + Usd(spare), steps)
  for i, given in steps {
    needed = steps[..i + 1].filter(it => it.stage is :waiting | :cleared).sum(it => Usd(it.cost))
    expect plan.steps[i].stage == match given.stage {
      :waiting | :cleared => if needed <= Usd(spare) { Stage.cleared } else { Stage.waiting }
      else => given.stage
    }
  }
}

test "the ceiling that a step is said to need clears it, and a cent less doesn't" (
  drawn: List<(u8, Stage)>,
) {
  steps = drawn.map(((cost, stage)) => step(Usd(cost % 20), stage))
  plan = plan_for(billed(steps), steps)
  for i, listed in plan.steps {
    if listed.stage is not :waiting { continue }
    expect stages(plan.ceiling_to_clear(i), steps)[i] is :cleared
    expect stages(plan.ceiling_to_clear(i) - 0.01, steps)[i] is :waiting
  }
}

test "a request counts work that was started out of turn, and not what's withdrawn" {
  steps = [step(60), step(500, :withdrawn), step(50, :started), step(0)]
  expect plan_for(100, steps).request()
    == Request { waiting: [step(60), step(0)], ceiling: 110, replaces: 100 }
  expect plan_for(110, steps).request() is none
  expect plan_for(0, []).request() is none
}
