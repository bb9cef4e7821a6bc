import ../rules/assess { Entry, Report, assess }
import ../rules/samples { clinic, history, sent }
import ../rules/verdict { judge }

// No scenario has a quarter of zeros in the first year, so a page test can't see this.
test "with no earlier visits, the verdict says that there's nothing to compare with" {
  entries = List.filled_by(24, month => {
    visits = if month is 9..=11 { 0 } else { 100 }
    Entry { facility: clinic(1), month, report: Report { visits, arrival: :on_time } }
  })

  judged = judge(assess(entries), :fourth, 70)
  expect wording(judged) == Wording {
    tone: :unknown,
    label: "No baseline",
    headline: "There are no earlier visits to compare with",
  }

  expect explanation(judged, 70)
    == "The reports for a year earlier add up to zero, so there’s no change to measure."
}

test "steady facilities that are many, but had no earlier visits, aren't said to be too few" {
  reopened = history(1, 500, [(9, sent(0)), (10, sent(0)), (11, sent(0))])
  judged = judge(reopened + history(2, 500, [(0, :missing(500))]), :fourth, 70)
  expect explanation(judged, 70).ends_with("There are no steady reporters to check that against.")
}
