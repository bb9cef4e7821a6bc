import ./calendar { Month }
import ./figures { Reading }
import ./samples { history }

// Two facilities that have 3,000 visits a quarter between them.
fn silence_with(exceptions: [(Month, Reading)]) -> Silence? {
  silence_in(history(1, 900) + history(2, 100, exceptions), :fourth)
}

test "silence counts from exactly 5%, and a facility counts once" {
  expect silence_with([(21, :missing(75)), (23, :missing(74))]) is none
  expect silence_with([(21, :missing(75)), (23, :missing(75))])
    == Silence { facilities: 1, visits: 150 }
}

test "neither a doubted figure nor another quarter's gap is silence" {
  expect silence_with([(21, :missing(100)), (22, :doubted(10, 100))]) is none
  expect silence_with([(9, :missing(100)), (10, :missing(100)), (20, :missing(200))]) is none
}

test "silence is measured against the earlier quarter with its estimates" {
  expect silence_with([(9, :missing(100)), (21, :missing(149))]) is none
  expect silence_with([(9, :doubted(1000, 100)), (21, :missing(150))]) is not none
}
