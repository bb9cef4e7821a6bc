// How far each row of the table rose or fell.
import fields
import ./calendar { Quarter }
import ./coverage { Bar }
import ./figures { Figure }
import ./meaning {
  as_estimated, as_reported, is_change, is_silent, quarter_from, start_of, visits_sent,
}
import ./tally { Subtotal, describes, is_covered }
import ./trends { Change, change_between }
import ./verdict { judge }

// A row has both changes, or neither.
pub data LedgerRow {
  subtotal: Subtotal,
  reported_change: Change?,
  estimated_change: Change?,
  has_no_baseline: Bool,
}

pub LedgerRow is fields.Fields

// This is apart from the tally, so that moving the bar doesn't add a large file up again.
pub fn row_for(subtotal: Subtotal, bar: Bar) -> LedgerRow {
  claim result.subtotal == subtotal

  changes = changes_of(subtotal, bar)
  LedgerRow {
    subtotal,
    reported_change: changes?.0,
    estimated_change: changes?.1,
    // Silence isn't a reported zero, so too few reports can't show that there were no visits.
    has_no_baseline: subtotal.least_coverage >= bar and subtotal.reported_before == 0,
  }
}

fn changes_of(subtotal: Subtotal, bar: Bar) -> (Change, Change)? {
  if subtotal.least_coverage < bar { return none }
  (
    try change_between(try subtotal.reported_before, try subtotal.reported),
    try change_between(subtotal.with_estimates_before, subtotal.with_estimates),
  )
}

// `tally_of` claims that each of its subtotals describes its own figures.
pub proof fn a_row_has_its_own_changes(
  subtotal: Subtotal,
  figures: [Figure],
  quarter: Quarter,
  bar: Bar,
) {
  require describes(subtotal, figures, quarter)

  spec row = row_for(subtotal, bar)
  spec before = quarter_from(figures, start_of(quarter) - 12)
  spec after = quarter_from(figures, start_of(quarter))
  claim if row.reported_change is some(change) {
    is_change(change, before.sum(visits_sent), after.sum(visits_sent))
  }

  claim if row.estimated_change is some(change) {
    is_change(change, as_estimated(before), as_estimated(after))
  }

  spec can_measure =
    before.sum(visits_sent) > 0 and as_estimated(before) > 0 and not is_silent(after)
  claim (row.reported_change is not none) == (is_covered(figures, quarter, bar) and can_measure)
  claim (row.estimated_change is none) == (row.reported_change is none)
  claim row.has_no_baseline == (is_covered(figures, quarter, bar) and as_reported(before) == 0)
}

// The table never gives a change that the place's own cards would withhold, or a different one, and
// withholds none that they'd give.
pub proof fn a_row_agrees_with_its_verdict(
  subtotal: Subtotal,
  figures: [Figure],
  quarter: Quarter,
  bar: Bar,
) {
  require describes(subtotal, figures, quarter)

  spec row = row_for(subtotal, bar)
  claim match judge(figures, quarter, bar) {
    :called(_, trends, _) =>
      row.reported_change == trends.reported and row.estimated_change == trends.estimated
    :too_little(_, _) | :no_baseline => row.reported_change is none and row.estimated_change is none
  }

  // Nor does it say that there were no visits, where they'd say that reports are lacking.
  claim if row.has_no_baseline { judge(figures, quarter, bar) is :no_baseline }

  a_row_has_its_own_changes(subtotal, figures, quarter, bar)
  prove (judge(figures, quarter, bar) is :called(_, _, _)) == (row.reported_change is not none)
  if judge(figures, quarter, bar) is :called(_, trends, _) {
    before = quarter_from(figures, start_of(quarter) - 12)
    after = quarter_from(figures, start_of(quarter))
    rounds_one_way(
      row.reported_change else 0,
      trends.reported,
      before.sum(visits_sent),
      after.sum(visits_sent),
    )
    rounds_one_way(
      row.estimated_change else 0,
      trends.estimated,
      as_estimated(before),
      as_estimated(after),
    )
  }
}

proof fn rounds_one_way(change: Int, other: Int, before: Int, after: Int) {
  require is_change(change, before, after) and is_change(other, before, after)
  claim change == other
}

pub fn biggest_fall_first(rows: [LedgerRow]) -> List<LedgerRow> {
  // No row is lost, repeated or altered.
  claim is_permutation(result, rows)
  claim every later in 0..result.size {
    every earlier in 0..later { not fell_further(result[later], result[earlier]) }
  }

  claim keeps_ties(result, rows, fell_further)

  rows.sorted_by(row => (row.estimated_change is none, row.estimated_change else 0))
}

// Any row with a percentage goes before one with none.
pub spec fn fell_further(row: LedgerRow, other: LedgerRow) -> Bool {
  change = row.estimated_change else return false
  other_change = other.estimated_change else return true
  change < other_change
}
