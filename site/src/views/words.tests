import test_tabs { css }
import ../file_steps { tab_with }
import ../opened/sample_files { header, rows_for }
import ../rules/assess { assess }
import ../rules/reports { DueReport, Report }
import ../rules/samples { clinic, history, sent }
import ../rules/verdict { judge }
import ../sidama

test "with no earlier visits, the verdict says that there's nothing to compare with" {
  due_reports = List.filled_by(24, month => {
    visits = if month is 9..=11 { 0 } else { 100 }
    DueReport { facility: clinic(1), month, report: Report { visits, arrival: :on_time } }
  })

  judged = judge(assess(due_reports), :fourth, 70)
  expect wording(judged) == Wording {
    tone: :unknown,
    label: "No baseline",
    headline: "There are no earlier visits to compare with",
  }

  expect explanation(judged, sidama.period, 70)
    == "The reports for a year earlier add up to zero, so there’s no change to measure."
}

test "the page says so too, of a file whose earlier quarter is all zeros" with test_tabs {
  tab = tab_with([header] + rows_for("North,A", month => if month is 9..=11 { 0 } else { 100 }))
  expect tab.texts(css(".headline h1, .headline p")) == [
    "There are no earlier visits to compare with",
    "The reports for a year earlier add up to zero, so there’s no change to measure.",
  ]
}

test "steady facilities that are many, but had no earlier visits, aren't said to be too few" {
  reopened = history(1, 500, [(9, sent(0)), (10, sent(0)), (11, sent(0))])
  judged = judge(reopened + history(2, 500, [(0, :missing(500))]), :fourth, 70)
  expect explanation(judged, sidama.period, 70)
    .ends_with("There are no steady reporters to check that against.")
}

test "resting on silence adds a condition to four headlines, and a warning to all" {
  (finding, headline) = each(
    (Finding.real_fall, "The fall is real"),
    (
      Finding.overstated_fall,
      "The fall is real, and is smaller than reported if silent facilities stayed open",
    ),
    (Finding.hidden_fall, "The reports are hiding a fall"),
    (
      Finding.missing_reports,
      "The fall seems to come mainly from missing reports, if silent facilities stayed open",
    ),
    (
      Finding.typing_errors,
      "The fall seems to come mainly from mistyped figures, if silent facilities stayed open",
    ),
    (Finding.unclear, "The evidence points both ways"),
    (Finding.no_fall, "There’s no clear fall, if silent facilities stayed open"),
  )
  changes = Trends {
    reported: 0,
    steady: 0,
    steady_share: 50,
    estimated: 0,
    from_gaps: 0,
    from_typos: 0,
  }

  expect wording(:called(finding, changes, Silence { facilities: 1, visits: 1200 })) == Wording {
    ..wording(:called(finding, changes, none)),
    headline,
    warning: "This assumes that 1 silent facility stayed open. If it closed, up to ≈1,200 of the estimated visits never happened. Phone it to find out.",
  }
}
