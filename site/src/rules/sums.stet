// Lemmas about adding figures up a part at a time. A part is a district or a facility. Both
// `districts_add_up` and a Tally's claim rest on them.
import ./figures { Figure }

pub proof fn subtotals_add_up<P: Exact, S: Exact>(
  parts: [P],
  owns: fn(P, Figure) -> Bool,
  subtotals: [S],
  shown: fn(S) -> Int,
  figures: [Figure],
  amount: fn(Figure) -> Int,
) {
  require every figure in figures { parts.count(owner => owns(owner, figure)) == 1 }
  require subtotals.size == parts.size and every i, owner in parts {
    shown(subtotals[i]) == figures.filter(figure => owns(owner, figure)).sum(amount)
  }

  claim subtotals.sum(shown) == figures.sum(amount)

  sums_by_part(parts, owns, figures, amount)
  sums_match(
    subtotals,
    shown,
    parts,
    owner => figures.filter(figure => owns(owner, figure)).sum(amount),
  )
}

proof fn sums_by_part<P: Exact>(
  parts: [P],
  owns: fn(P, Figure) -> Bool,
  figures: [Figure],
  amount: fn(Figure) -> Int,
) {
  require every figure in figures { parts.count(owner => owns(owner, figure)) == 1 }
  claim parts.sum(owner => figures.filter(figure => owns(owner, figure)).sum(amount))
    == figures.sum(amount)

  if figures.is_empty() {
    sum_bounds(parts, owner => figures.filter(figure => owns(owner, figure)).sum(amount), 0, 0)
    return
  }

  (first, rest) = (figures[0], figures[1..])
  sums_by_part(parts, owns, rest, amount)
  sum_grows(
    parts,
    owner => owns(owner, first),
    amount(first),
    owner => rest.filter(figure => owns(owner, figure)).sum(amount),
    owner => figures.filter(figure => owns(owner, figure)).sum(amount),
  )
}

proof fn sum_grows<P: Exact>(
  parts: [P],
  gains: fn(P) -> Bool,
  gain: Int,
  before: fn(P) -> Int,
  after: fn(P) -> Int,
) {
  require every owner in parts {
    after(owner) == before(owner) + (if gains(owner) { gain } else { 0 })
  }

  claim parts.sum(after) == parts.sum(before) + parts.count(gains) * gain
}

proof fn sums_match<P: Exact, S: Exact>(
  subtotals: [S],
  shown: fn(S) -> Int,
  parts: [P],
  sum_of: fn(P) -> Int,
) {
  require subtotals.size == parts.size
    and every i, owner in parts { shown(subtotals[i]) == sum_of(owner) }
  claim subtotals.sum(shown) == parts.sum(sum_of)
}
