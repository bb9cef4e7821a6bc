// How numbers and verdicts are put into words.
import ../rules/calendar { Month, Period, Quarter }
import ../rules/coverage { Bar }
import ../rules/figures { Reading }
import ../rules/silence { Silence }
import ../rules/trends { Change, Trends, least_steady_share }
import ../rules/verdict { Finding, Verdict }

pub type Tone = fall | gaps | doubt | calm | unknown

pub data Wording { tone: Tone, label: Text, headline: Text, warning: Text? = none }

pub fn wording(judged: Verdict) -> Wording {
  claim (result.warning is not none) == (judged is :called(_, _, some(_)))

  (tone, label, headline) = phrases(judged)
  :called(finding, _, some(silence)) = judged else return Wording { tone, label, headline }
  Wording { tone, label, headline: hedged(headline, finding), warning: warning_of(silence) }
}

table phrases(judged: Verdict) -> (Tone, Str, Str) {
  :too_little(_, _)               => (:unknown, "Too little data", "Too little has been reported to call a trend")
  :no_baseline                    => (:unknown, "No baseline", "There are no earlier visits to compare with")
  :called(:real_fall, _, _)       => (:fall, "Real fall", "The fall is real")
  :called(:overstated_fall, _, _) => (:fall, "Partly real", "The fall is real, but smaller than reported")
  :called(:hidden_fall, _, _)     => (:fall, "Hidden fall", "The reports are hiding a fall")
  :called(:missing_reports, _, _) => (:gaps, "Missing reports", "The fall seems to come mainly from missing reports")
  :called(:typing_errors, _, _)   => (:doubt, "Typing error", "The fall seems to come mainly from mistyped figures")
  :called(:unclear, _, _)         => (:unknown, "Unclear", "The evidence points both ways")
  :called(:no_fall, _, _)         => (:calm, "No clear fall", "There’s no clear fall")
}

// Closures would only deepen a fall, so a headline that plainly finds one needs no condition.
fn hedged(headline: Str, finding: Finding) -> Text {
  match finding {
    :missing_reports | :typing_errors | :no_fall => "{headline}, if silent facilities stayed open"
    :overstated_fall =>
      "The fall is real, and is smaller than reported if silent facilities stayed open"
    :real_fall | :hidden_fall | :unclear => headline
  }
}

fn warning_of(silence: Silence) -> Text {
  silent = silence.facilities.with_noun("silent facility", "silent facilities")
  (they, them) = if silence.facilities == 1 { ("it", "it") } else { ("they", "them") }
  "This assumes that {silent} stayed open. If {they} closed, up to {estimated_count(silence.visits)} of the estimated visits never happened. Phone {them} to find out."
}

pub fn explanation(judged: Verdict, period: Period, bar: Bar) -> Text {
  match judged {
    :too_little(month, covered) => "In {period.full_name(month)}, usable reports cover {covered}% of the usual volume. Every compared month needs {bar}%."
    :no_baseline =>
      "The reports for a year earlier add up to zero, so there’s no change to measure."
    :called(finding, changes, _) =>
      "Reported visits are {movement(changes.reported)}. {second_look(finding, changes)}"
  }
}

fn second_look(finding: Finding, changes: Trends) -> Text {
  estimated = "With gaps and likely typing errors estimated, they’re {movement(changes.estimated)}"
  if changes.steady_share < least_steady_share {
    return "{estimated}, but too few facilities reported throughout to check against."
  }

  steady =
    changes.steady else return "{estimated}. There are no steady reporters to check that against."
  link = if finding == :unclear { "but" } else { "and" }
  "{estimated}, {link} at facilities that reported throughout they’re {movement(steady)}."
}

pub fn status(reading: Reading) -> Text {
  match reading {
    :missing(_) => "no report"
    :doubted(typed, _) => "reported {typed.with_commas()} visits, a likely typing error"
    :usable(visits, :on_time) => "reported {visits.with_commas()} visits"
    :usable(visits, :late) => "reported {visits.with_commas()} visits, late"
    :usable(visits, :by_phone) => "reported {visits.with_commas()} visits by phone"
  }
}

pub fn movement(change: Change) -> Text {
  if change == 0 { return "unchanged" }
  "{if change < 0 { "down" } else { "up" }} {tenths(change.abs())}%"
}

pub fn percent(change: Change) -> Text { "{points(change)}%" }

pub fn points(change: Change) -> Text { "{sign(change)}{tenths(change.abs())}" }

pub fn reported_count(visits: Int?) -> Text { visits?.with_commas() else "No reports" }

pub fn estimated_count(visits: Int) -> Text { "≈{visits.with_commas().replace("-", "−")}" }

pub fn this_year(quarter: Quarter, period: Period) -> Text {
  "{quarter.label} {period.first_year + 1}"
}

pub fn last_year(quarter: Quarter, period: Period) -> Text { "{quarter.label} {period.first_year}" }

// A year is named where its first quarter begins, since a narrow chart names no other months.
pub fn names_its_year(month: Month, period: Period) -> Bool {
  month == 12 or month == period.first.ceil_div(3) * 3
}

fn sign(number: Int) -> Str {
  if number < 0 { "−" } else if number > 0 { "+" } else { "" }
}

fn tenths(number: Int) -> Text { "{(number / 10).with_commas()}.{number % 10}" }

expect percent(-4) == "−0.4%" and percent(0) == "0.0%" and percent(125) == "+12.5%"
expect movement(-194) == "down 19.4%" and movement(0) == "unchanged" and movement(3) == "up 0.3%"
expect reported_count(0) == "0" and reported_count(none) == "No reports"
