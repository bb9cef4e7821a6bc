import ./samples { history, sent }

fn finding(
  reported: Change,
  steady: Change?,
  estimated: Change,
  from_typos: Change = 0,
) -> Finding {
  finding_for(Trends {
    reported,
    steady,
    steady_share: 50,
    estimated,
    from_typos,
    from_gaps: reported - estimated - from_typos,
  })
}

test "a missing report isn't a fall, but a reported zero is" {
  silent = history(1, 700) + history(2, 300, [(23, :missing(300))])
  expect judge(silent, :fourth, 70) == :called(
    :missing_reports,
    Trends {
      reported: -100,
      steady: 0,
      steady_share: 70,
      estimated: 0,
      from_gaps: -100,
      from_typos: 0,
    },
    Silence { facilities: 1, visits: 300 },
  )

  closed = history(1, 700) + history(2, 300, [(23, sent(0))])
  expect judge(closed, :fourth, 70) == :called(
    :real_fall,
    Trends {
      reported: -100,
      steady: -100,
      steady_share: 100,
      estimated: -100,
      from_gaps: 0,
      from_typos: 0,
    },
    none,
  )
}

test "a typing error last year looks like a fall this year" {
  figures = history(1, 900) + history(2, 100, [(10, :doubted(1100, 100))])
  expect judge(figures, :fourth, 70) == :called(
    :typing_errors,
    Trends {
      reported: -250,
      steady: 0,
      steady_share: 90,
      estimated: 0,
      from_gaps: 0,
      from_typos: -250,
    },
    none,
  )
}

test "one compared month just under the bar stops the call, and no other month does" {
  month = each(0..24)
  verdict = judge(history(1, 699) + history(2, 301, [(month, :missing(301))]), :third, 70)
  if month is 6..=8 | 18..=20 {
    expect verdict == :too_little(month, 69)
  } else {
    expect verdict is :called(:no_fall, _, _)
  }
}

test "a doubted figure doesn't count toward the bar" {
  expect judge(history(1, 600) + history(2, 400, [(22, :doubted(40, 400))]), :fourth, 70)
    == :too_little(22, 60)
}

test "nothing is called from no figures, or from a year of zeros" {
  expect judge([], :fourth, 50) is :too_little(_, 0)
  expect judge(history(1, 100, [(9, sent(0)), (10, sent(0)), (11, sent(0))]), :fourth, 50)
    == :no_baseline
}

test "a fall starts at five percent" {
  expect finding(-49, -49, -49) == :no_fall
  expect finding(-50, -50, -50) == :real_fall
  expect finding(200, 200, 200) == :no_fall
}

test "reports can overstate a real fall, or hide it" {
  expect finding(-249, -200, -200) == :real_fall
  expect finding(-250, -200, -200) == :overstated_fall
  expect finding(100, -200, -200) == :hidden_fall
  expect finding(-49, -51, -51) == :real_fall
}

test "reports are blamed only for a fall that's mostly theirs" {
  expect finding(-52, -48, -48) == :no_fall
  expect finding(-100, none, -48) == :missing_reports
  expect finding(-90, -40, -40, from_typos: -20) == :no_fall
  expect finding(-100, 0, 0, from_typos: -60) == :typing_errors
}

test "it's unclear when the steady facilities contradict the estimates" {
  expect finding(-200, -90, -10) == :unclear
  expect finding(-200, 10, -90) == :unclear
  expect finding(-200, -55, -20) == :missing_reports
  expect finding(-90, 10, -90) == :real_fall
}

test "steady facilities can dispute a verdict from a quarter of the usual volume, at any bar" {
  (usual, bar) = (each(2499, 2500), each(50, 90))
  figures = history(1, usual, [(23, sent(1500))])
    + history(2, 9000 - usual, [(0, :missing(9000 - usual))])
    + history(3, 1000, [(22, :missing(1000))])
  :called(found, changes, _) = judge(figures, :fourth, bar) else panic("enough was reported")
  expect (found, changes.steady, changes.steady_share)
    == if usual == 2500 { (:unclear, some(-133), 25) } else { (:missing_reports, none, 24) }
}
