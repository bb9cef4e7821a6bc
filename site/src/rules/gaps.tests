import ./samples { sample, sent }

test "gaps and doubts are ranked by the visits at stake, and a zero isn't a gap" {
  ranked = most_important_first([
    sample(1, :missing(90)), sample(2, sent(0)), sample(3, :doubted(30, 300)),
    sample(4, :missing(280)), sample(5, :doubted(1000, 100)), sample(6, :missing(90)),
  ])
  expect ranked.map(figure => figure.facility.id) == [5, 4, 3, 1, 6]
}

test "a silence runs from the facility's own last report" {
  figures = [
    sample(1, :missing(9)), sample(1, sent(0), month: 1), sample(1, :missing(9), month: 2),
    sample(1, :missing(9), month: 3), sample(1, sent(9), month: 4), sample(2, sent(9), month: 2),
  ]
  expect figures.map(figure => months_silent(figures, figure)) == [1, 0, 1, 2, 0, 0]
}

test "a gap follows a zero if that's its own facility's latest report before it" {
  figures = [
    sample(1, :missing(9)), sample(1, sent(0), month: 1), sample(1, :missing(9), month: 2),
    sample(1, :missing(9), month: 3), sample(1, :doubted(90, 9), month: 4),
    sample(1, :missing(9), month: 5), sample(2, sent(9), month: 2), sample(2, sent(0), month: 4),
  ]
  known = if each(true, false) { figures.reversed() } else { figures[..] }
  expect figures.filter(figure => follows_a_zero(known, figure)).map(gap => gap.month) == [2, 3]
}

test "the months before the figures begin aren't part of a silence" {
  figures = [sample(1, :missing(9), month: 2), sample(1, :missing(9), month: 3)]
  expect figures.map(figure => months_silent(figures, figure)) == [1, 2]
}
