// How far each row of the table rose or fell.
import fields
import ./calendar { Quarter }
import ./coverage { Bar, is_covered }
import ./figures { Figure }
import ./meaning {
  as_estimated, as_reported, is_change, is_silent, quarter_from, start_of, visits_sent,
}
import ./tally { Subtotal, describes }
import ./trends { Change, change_between }
import ./verdict { judge }

pub type Changes = called(reported: Change, estimated: Change) | no_baseline | not_called

pub Changes is fields.Fields

pub data LedgerRow { subtotal: Subtotal, changes: Changes }

// This is apart from the tally, so that moving the bar doesn't add a large file up again.
pub fn row_for(subtotal: Subtotal, bar: Bar) -> LedgerRow {
  claim result.subtotal == subtotal

  LedgerRow { subtotal, changes: changes_of(subtotal, bar) }
}

fn changes_of(subtotal: Subtotal, bar: Bar) -> Changes {
  // This comes first, since too few reports can't show that there were no visits.
  if subtotal.least_coverage < bar { return :not_called }
  if subtotal.reported_before == 0 { return :no_baseline }
  (some(before), some(after)) =
    (subtotal.reported_before, subtotal.reported) else return :not_called
  reported = change_between(before, after) else return :not_called
  estimated =
    change_between(subtotal.with_estimates_before, subtotal.with_estimates) else return :not_called
  :called(reported, estimated)
}

// `tally_of` claims that each of its subtotals describes its own figures.
pub proof fn a_row_has_its_own_changes(
  subtotal: Subtotal,
  figures: [Figure],
  quarter: Quarter,
  bar: Bar,
) {
  require describes(subtotal, figures, quarter)

  spec row = row_for(subtotal, bar)
  spec before = quarter_from(figures, start_of(quarter) - 12)
  spec after = quarter_from(figures, start_of(quarter))
  claim if row.changes is :called(reported, estimated) {
    is_change(reported, before.sum(visits_sent), after.sum(visits_sent))
      and is_change(estimated, as_estimated(before), as_estimated(after))
  }

  spec can_measure =
    before.sum(visits_sent) > 0 and as_estimated(before) > 0 and not is_silent(after)
  claim (row.changes is :called(_, _)) == (is_covered(figures, quarter, bar) and can_measure)
  claim (row.changes is :no_baseline)
    == (is_covered(figures, quarter, bar) and as_reported(before) == 0)
}

// The table never gives a change that the place's own cards would withhold, or a different one, and
// withholds none that they'd give.
pub proof fn a_row_agrees_with_its_verdict(
  subtotal: Subtotal,
  figures: [Figure],
  quarter: Quarter,
  bar: Bar,
) {
  require describes(subtotal, figures, quarter)

  spec row = row_for(subtotal, bar)
  claim match judge(figures, quarter, bar) {
    :called(_, trends, _) => row.changes == :called(trends.reported, trends.estimated)
    :too_little(_, _) | :no_baseline => row.changes is not :called(_, _)
  }

  // Nor does it say that there were no visits, where they'd say that reports are lacking.
  claim if row.changes is :no_baseline { judge(figures, quarter, bar) is :no_baseline }

  a_row_has_its_own_changes(subtotal, figures, quarter, bar)
  prove (judge(figures, quarter, bar) is :called(_, _, _)) == (row.changes is :called(_, _))
  if judge(figures, quarter, bar) is :called(_, trends, _)
      and row.changes is :called(reported, estimated) {
    before = quarter_from(figures, start_of(quarter) - 12)
    after = quarter_from(figures, start_of(quarter))
    rounds_one_way(reported, trends.reported, before.sum(visits_sent), after.sum(visits_sent))
    rounds_one_way(estimated, trends.estimated, as_estimated(before), as_estimated(after))
  }
}

proof fn rounds_one_way(change: Int, other: Int, before: Int, after: Int) {
  require is_change(change, before, after) and is_change(other, before, after)
  claim change == other
}

pub fn biggest_fall_first(rows: [LedgerRow]) -> List<LedgerRow> {
  // No row is lost, repeated or altered.
  claim is_permutation(result, rows)
  claim every later in 0..result.size {
    every earlier in 0..later { not fell_further(result[later], result[earlier]) }
  }

  claim keeps_ties(result, rows, fell_further)

  rows.sorted_by(row => if row.changes is :called(_, estimated) {
    (false, estimated)
  } else {
    (true, 0)
  })
}

// Any row with a percentage goes before one with none.
pub spec fn fell_further(row: LedgerRow, other: LedgerRow) -> Bool {
  :called(_, change) = row.changes else return false
  :called(_, other_change) = other.changes else return true
  change < other_change
}
