import ./samples { sample, sent }

test "a missing report is a blank, a zero is a zero, and a doubted figure stays as typed" {
  figures = [
    sample(1, :missing(90)),
    sample(1, sent(0), month: 11),
    sample(1, :doubted(950, 95), month: 12),
  ]
  expect to_csv(figures, Period { first_year: 2025, first: 0, last: 23 }).lines() == [
    "district,facility,year,month,status,reported,estimate,usual",
    "Dale,Clinic 1,2025,1,missing,,90,100",
    "Dale,Clinic 1,2025,12,on time,0,,100",
    "Dale,Clinic 1,2026,1,likely typing error,950,95,100",
  ]
}
