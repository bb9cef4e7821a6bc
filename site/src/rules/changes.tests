import ./figures { Reading }
import ./samples { dale, history, sent }
import ./tally { tally_of }

fn changes_in(figures: [Figure], bar: Bar = 70) -> Changes {
  row_for(tally_of("Dale", none, figures, :fourth).whole, bar).changes
}

test "the change with gaps estimated uses the estimates of both quarters" {
  faulty = history(2, 100, exceptions: [(9, :doubted(1000, 110)), (23, :missing(80))])
  expect changes_in(history(1, 900) + faulty) == :called(-256, -10)
}

test "a row has changes only if each compared month reaches the bar" {
  month = each(9, 10, 11, 21, 22, 23)
  figures = history(1, 700) + history(2, 300, exceptions: [(month, :missing(300))])
  expect changes_in(figures, bar: 70) == :called(if month < 12 { 111 } else { -100 }, 0)
  expect changes_in(figures, bar: 71) == :not_called
}

test "a gap in a month that isn't compared withholds nothing" {
  expect changes_in(history(1, 100, exceptions: [(each(8, 12, 20), :missing(100))]))
    == :called(0, 0)
}

test "earlier zeros are no baseline, even with an estimate beside them, and silence isn't a zero" {
  zeros = history(1, 900, exceptions: [(9, sent(0)), (10, sent(0)), (11, sent(0))])
  silent =
    history(2, 100, exceptions: [(9, :missing(100)), (10, :missing(100)), (11, :missing(100))])
  for figures in [zeros, zeros + silent] { expect changes_in(figures) == :no_baseline }

  expect changes_in(silent) == :not_called
  expect changes_in(zeros + silent, bar: 90) == :no_baseline
  expect changes_in(zeros + silent, bar: 91) == :not_called
}

test "the biggest fall is first, by its rounded change, and rows with none keep their order last" {
  decembers: List<Reading> = [
    :missing(1), sent(10_600), sent(9_999), :doubted(1, 1), sent(9_990), sent(0),
  ]
  var figures = List<Figure>()
  for id, reading in decembers { figures += history(id, 10_000, exceptions: [(23, reading)]) }
  rows = tally_of("Dale", dale, figures, :fourth).subtotals.map(subtotal => row_for(subtotal, 70))
  expect biggest_fall_first(rows).map(row => row.subtotal.name)
    == [5, 2, 4, 1, 0, 3].map(id => "Clinic {id}")
  expect biggest_fall_first([]).is_empty()
}
