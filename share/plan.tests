pub fn step(cost: Amount, stage: Stage = :waiting) -> Step {
  Step { title: "A step", reason: "", quoted: cost, cost, stage }
}

// Puts the steps at `first..end` in a bundle.
pub fn bundled(take steps: List<Step>, first: Size, end: Size) -> List<Step> {
  for i in first..end { steps[i].bundle = Bundle { name: "A bundle", first, end } }
  steps
}

fn stages(ceiling: Amount, steps: [Step]) -> List<Stage> {
  plan_for(ceiling, steps).steps.map(it => it.stage)
}

test "a step that fits to the cent is cleared, and one that's a cent over waits" {
  expect stages(100, [step(60), step(40)]) == [:cleared, :cleared]
  expect stages(100, [step(60), step(40.01)]) == [:cleared, :waiting]
  expect stages(0, [step(0)]) == [:cleared]
  expect stages(0, []).is_empty()
}

test "a cheap step doesn't pass a dear one, even if it's free" {
  expect stages(100, [step(150), step(10), step(0)]) == [:waiting, :waiting, :waiting]
}

test "a withdrawn step takes no room, and holds nothing up" {
  expect stages(100, [step(150, :withdrawn), step(100)]) == [:withdrawn, :cleared]
}

test "started work keeps its share, wherever it is in the order" {
  expect stages(100, [step(60, :cleared), step(50, :started)]) == [:waiting, :started]
}

test "each total counts its own stages" {
  steps = [
    step(1, :finished), step(2, :started), step(4, :cleared), step(8, :waiting),
    step(16, :withdrawn), step(32, :dropped), step(64, :turned_down),
  ]

  expect (spent(steps), billed(steps), cleared(steps), planned(steps)) == (1, 3, 7, 15)
}

test "a step is cleared just when it fits with all that's started or ahead of it" (
  drawn: List<(u8, Stage)>,
  spare: u8,
) {
  steps = drawn.map(((cost, stage)) => step(Usd(cost % 20), stage))
  plan = plan_for(billed(steps) + Usd(spare), steps)
  for i, given in steps {
    needed = steps[..i + 1].filter(it => it.stage is :waiting | :cleared).sum(it => Usd(it.cost))
    expect plan.steps[i].stage == match given.stage {
      :waiting | :cleared => if needed <= Usd(spare) { Stage.cleared } else { Stage.waiting }
      else => given.stage
    }
  }
}

test "the ceiling that a step is said to need clears it, and a cent less doesn't" (
  drawn: List<(u8, Stage)>,
) {
  steps = drawn.map(((cost, stage)) => step(Usd(cost % 20), stage))
  plan = plan_for(billed(steps), steps)
  for i, listed in plan.steps {
    if listed.stage is not :waiting { continue }
    expect stages(plan.ceiling_to_clear(i), steps)[i] is :cleared
    expect stages(plan.ceiling_to_clear(i) - 0.01, steps)[i] is :waiting
  }
}

test "a request counts work that was started out of turn, and not what's withdrawn" {
  steps = [step(60), step(500, :withdrawn), step(50, :started), step(0)]
  expect plan_for(100, steps).request()
    == Request { waiting: [step(60), step(0)], ceiling: 110, replaces: 100 }
  expect plan_for(110, steps).request() is none
  expect plan_for(0, []).request() is none
}

test "a bundle is cleared whole, or waits whole and holds up what's behind it" {
  steps = bundled([step(40, :finished), step(150), step(80), step(10)], 1, 3)
  expect stages(each(200, 269.99), steps) == [:finished, :waiting, :waiting, :waiting]
  expect stages(270, steps) == [:finished, :cleared, :cleared, :waiting]
  expect [1, 2, 3].map(at => plan_for(200, steps).ceiling_to_clear(at)) == [270, 270, 280]
}

test "the rest of a started bundle waits together, even a step of it that's free" {
  steps = bundled([step(0), step(100, :started), step(90), step(500, :withdrawn), step(60)], 0, 5)
  expect stages(249.99, steps) == [:waiting, :started, :waiting, :withdrawn, :waiting]
  expect stages(250, steps) == [:cleared, :started, :cleared, :withdrawn, :cleared]
}

test "two bundles in a row with the same name are cleared separately" {
  steps = bundled(bundled([step(10), step(10), step(10), step(10)], 0, 2), 2, 4)
  expect stages(39.99, steps) == [:cleared, :cleared, :waiting, :waiting]
}

test "an item is cleared just when it fits, which is at the ceiling that it's said to need" (
  drawn: List<List<(u8, Stage)>>,
  spare: u8,
) {
  // Each step, and the cost of the steps in line up to the end of its item.
  var steps = List<Step>(), needs = List<Usd>()
  for parts in drawn {
    first = steps.size
    for (cost, stage) in parts[..min(parts.size, 20)] { steps.push(step(Usd(cost % 20), stage)) }
    if parts.size > 1 { steps = bundled(steps, first, steps.size) }
    needed = steps.filter(it => it.stage is :waiting | :cleared).sum(it => Usd(it.cost))
    needs.grow_by(steps.size - first, needed)
  }

  plan = plan_for(billed(steps) + Usd(spare), steps)
  for i, given in steps {
    if given.stage is :waiting | :cleared {
      expect (plan.steps[i].stage is :cleared) == (needs[i] <= Usd(spare))
      expect plan.ceiling_to_clear(i) == billed(steps) + needs[i]
    } else {
      expect plan.steps[i] == given
    }
  }
}
