const chosen = Address { scenario: 5, quarter: :third, bar: 80, weeks_waited: 2 }

test "the first scenario on show gives the settings, even those that are defaults" {
  (url, shown) = each(("/", Address {}), ("/?file=1&require=90", Address { scenario: 5 }))
  var memory = Memory.loaded_at(url)
  memory.note(shown)
  expect memory.quarter == :fourth and memory.bar == 70 and memory.last_shown == shown
  expect memory.progress.get(shown.scenario) == Progress {}
}

test "after a stand-in, only the settings that somebody chose are remembered" {
  var memory = Memory.loaded_at("/?file=1")
  memory.note(Address {})
  memory.note(Address { scenario: 5 })
  expect memory.quarter is none and memory.bar is none and memory.progress.is_empty()

  memory.note(chosen)
  expect memory.quarter == :third and memory.bar == 80
  expect memory.progress.get(5) == Progress { weeks_waited: 2 }
}
