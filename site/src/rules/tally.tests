import ./samples { dale, sample, sent }

test "a facility has a subtotal even if its figures start late, and a silent one has no total" {
  figures = [
    sample(2, sent(0), month: 21), sample(1, sent(70), month: 22), sample(1, sent(40), month: 9),
    sample(3, :missing(90), month: 23), sample(1, sent(500), month: 20),
  ]
  found = tally_of("Dale", dale, figures, :fourth)
  expect found.subtotals.map(subtotal => subtotal.name) == ["Clinic 2", "Clinic 1", "Clinic 3"]
  expect found.subtotals.map(subtotal => subtotal.reported) == [0, 70, none]
  expect found.subtotals.map(subtotal => subtotal.reported_before) == [none, 40, none]
  expect found.whole.name == "All of Dale" and found.whole.with_estimates == 160
}
