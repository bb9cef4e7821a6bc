// Why the subtotals of a tally add up to its whole.
part of tally

// A part is a district or a facility, and each figure belongs to just one.
proof fn parts_add_up<P: Exact>(
  parts: [P],
  owns: fn(P, Figure) -> Bool,
  subtotals: [Subtotal],
  whole: Subtotal,
  figures: [Figure],
  quarter: Quarter,
) {
  require every figure in figures { parts.count(owner => owns(owner, figure)) == 1 }
  require subtotals.size == parts.size and describes(whole, figures, quarter)
  require every i, owner in parts {
    describes(subtotals[i], figures.filter(figure => owns(owner, figure)), quarter)
  }

  claim adds_up(subtotals, whole)

  prove every column: Column {
    subtotals.sum(subtotal => cell(subtotal, column)) == cell(whole, column)
  } by {
    cell_is_sum(whole, figures, quarter, column)
    subtotals_add_up(
      parts,
      owns,
      subtotals,
      subtotal => cell(subtotal, column),
      figures,
      figure => share(figure, quarter, column),
    )
  }
}

// What one figure adds to a column.
spec fn share(figure: Figure, quarter: Quarter, column: Column) -> Int {
  start = first_month(quarter, column)
  if start <= figure.month < start + 3 { amount_for(figure, column) } else { 0 }
}

spec fn first_month(quarter: Quarter, column: Column) -> Int {
  if column is :reported_before | :reports_missing_before {
    start_of(quarter) - 12
  } else {
    start_of(quarter)
  }
}

spec fn amount_for(figure: Figure, column: Column) -> Int {
  match column {
    :reported_before | :reported => visits_sent(figure)
    :reports_missing_before | :reports_missing => Int(figure.reading is :missing(_))
    :gap_estimate => visits_in_gap(figure)
    :typo_adjustment => visits_for_typo(figure)
    :with_estimates => meaning.likely_visits(figure)
  }
}

proof fn cell_is_sum(subtotal: Subtotal, figures: [Figure], quarter: Quarter, column: Column) {
  require describes(subtotal, figures, quarter)
  claim cell(subtotal, column) == figures.sum(figure => share(figure, quarter, column))

  due = quarter_from(figures, first_month(quarter, column))
  prove cell(subtotal, column) == due.sum(figure => amount_for(figure, column))
}
