import ./samples { sample, sent }

test "a reported zero is a total, and silence isn't" {
  expect total_of([sample(1, sent(0))]).reported == 0
  expect total_of([sample(1, :missing(90))]).reported is none
  expect total_of([]).reported is none
}

test "estimates stay out of the reported total, and a doubted figure stays in it" {
  total = total_of([sample(1, sent(70)), sample(2, :missing(90)), sample(3, :doubted(1200, 110))])
  expect total == Total { reported: 1270, gap_estimate: 90, typo_adjustment: -1090 }
  expect total.with_estimates() == 270
}
