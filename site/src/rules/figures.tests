import ./samples { sample, sent }

test "a gap or a doubted figure interrupts a facility's reporting, but a zero or a late one doesn't" {
  figures = [
    sample(1, sent(90)), sample(1, sent(0), month: 1),
    sample(2, sent(90)), sample(2, :missing(90), month: 1),
    sample(3, :doubted(900, 90)), sample(3, sent(90), month: 1),
    sample(4, :usable(90, :late)), sample(4, sent(90), month: 1),
  ]
  expect reported_throughout(figures).map(figure => figure.facility.id) == [1, 1, 4, 4]
}
