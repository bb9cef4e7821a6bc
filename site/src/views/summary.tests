import ../rules/figures { Reading }
import ../rules/samples { sample, sent }

fn span_of(before: Reading, after: Reading) -> Text {
  reported_span(compare([sample(1, before, month: 9), sample(1, after, month: 21)], :fourth))
}

// No scenario has a district that's silent for a whole quarter, so a page test can't see this.
test "a card tells a quarter with no reports from one with no visits" {
  expect span_of(sent(1200), :missing(90)) == "1,200 → No reports"
  expect span_of(sent(1200), sent(0)) == "1,200 → 0"
  expect span_of(:missing(90), sent(1200)) == "No reports → 1,200"
  expect span_of(sent(0), :doubted(1200, 90)) == "0 → 1,200"
}
