import ../rules/assess { assess }
import ../rules/verdict { Verdict, judge }
import ./answer_key { true_change }

fn verdict_on(scenario: Int) -> Verdict {
  judge(assess(invent(scenario).due_reports(0, [])), :fourth, 70)
}

test "the first scenarios show each kind of answer" {
  expect verdict_on(1) is :called(:missing_reports, _, _)
  expect verdict_on(2) is :called(:real_fall, _, _)
  expect verdict_on(3) is :too_little(_, _)
  expect verdict_on(4) is :called(:overstated_fall, _, _)
}

test "every facility has one report due for every month" {
  due_reports = invent(1).due_reports(0, [])
  expect due_reports.size == roster().size * 24
  expect Set.of(due_reports.map(due => (due.facility.id, due.month))).size == due_reports.size
}

test "there are late reports, lost reports, zeros and typing errors" {
  facts = invent(1).facts
  expect facts.any(fact => (fact.weeks_late else 0) > 0)
  expect facts.any(fact => fact.weeks_late is none)
  expect facts.any(fact => fact.typed == 0 and fact.weeks_late == 0)
  expect facts.any(fact => fact.typed > fact.visits) and facts.any(fact => fact.typed < fact.visits)
}

test "the figures that are doubted are just the ones that were mistyped" {
  world = invent(each(1..=5))
  for i, figure in assess(world.due_reports(0, [])) {
    if figure.is_missing() { continue }
    expect figure.is_doubted() == (world.facts[i].typed != world.facts[i].visits)
  }
}

test "a late report comes in its week as it was typed, and a call gets the true figure" {
  fact = Fact { facility: roster()[0].facility, month: 22, visits: 50, typed: 500, weeks_late: 6 }
  world = World { stories: [], facts: [fact] }
  expect world.due_reports(1, [Call { facility_id: 0, month: 23 }])[0].report is none
  expect world.due_reports(2, [])[0].report == Report { visits: 500, arrival: :late }
  expect world.due_reports(0, [Call { facility_id: 0, month: 22 }])[0].report
    == Report { visits: 50, arrival: :by_phone }
}

test "unless facilities close in silence, a called trend is within two points of the truth" {
  set_time_limit(120s)
  world = invent(each(1..=30))
  if world.stories.has(:closures) { return }
  :called(_, changes, _) = judge(assess(world.due_reports(0, [])), :fourth, 70) else return
  truth = true_change(world, none, :fourth) else panic("there were visits")
  expect (changes.estimated - truth).abs() <= 20
}

test "the calls that are possible are just those about a figure that some wait leaves unsettled" {
  (world, weeks) = (invent(each(1..=10)), each(0, 4, 10))
  possible = world.possible_calls()
  for figure in assess(world.due_reports(weeks, [])) {
    is_possible = possible.has(Call { facility_id: figure.facility.id, month: figure.month })
    expect if figure.is_usable() { weeks > 0 or not is_possible } else { is_possible }
  }
}
