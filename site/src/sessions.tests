// An analyst's steps, taken on the page and in the plain model.
import random
import test_tabs { BrowserTab, css, open_tab }
import ./page_readers { downloaded }
import ./plain_model { History, Inbox, covered_in, sent_in }
import ./read_back { Sight, exactly, expect_page, roughly }
import ./rules/calendar { Month, Quarter }
import ./rules/places { District }

import ./sidama { Woreda }

with test_tabs

type Notch = Int where 0 <= it <= 10

type Step =
  | go_to(District?)
  | choose(Quarter)
  | move_bar(Notch)
  | wait(weeks: Notch)
  | phone_first_in(Month)
  | flip_switch
  | start_over
  | invent_another

fn expect_session(first_scenario: Int, steps: [Step]) {
  tab = open_tab("/?scenario={first_scenario}")
  var scenario = first_scenario, inbox = Inbox(scenario)
  var sight = Sight { everyone: inbox.histories() }
  for step in steps {
    match step {
      :go_to(district) => {
        tab.type("Choose a district", district?.name else "All districts")
        sight.district = district
      }
      :choose(quarter) => {
        tab.type("Quarter", "{quarter.label} 2026")
        sight.start = 12 + 3 * Int(quarter)
      }
      :move_bar(notch) => {
        sight.bar = 50 + 5 * notch
        tab.type(css("#bar"), "{sight.bar}")
      }
      :wait(weeks) => {
        tab.type(css("#wait"), "{weeks}")
        inbox.weeks_waited = weeks
      }
      :phone_first_in(month) => phone_first_in(tab, month, sight, edit inbox)
      :flip_switch => {
        tab.click("Biggest fall first")
        sight.is_fall_first = not sight.is_fall_first
      }
      :start_over => {
        if tab.is_enabled("Start over") { tab.click("Start over") }
        inbox = Inbox(scenario)
      }
      :invent_another => {
        tab.click("Invent another")
        scenario = if scenario == 10_000 { 1 } else { scenario + 1 }
        inbox = Inbox(scenario)
        sight.district = none
      }
    }

    sight.everyone = inbox.histories()
    expect_page(tab, sight)
  }

  expect_download(tab, sight)

  fresh = open_tab(tab.address(), browser: "fresh")

  // The switch isn't in the address.
  if sight.is_fall_first { fresh.click("Biggest fall first") }
  expect fresh.texts(css("main")) == tab.texts(css("main"))
  expect_download(fresh, sight)
}

// Opens the month's gap, reads its list, and phones the facility at the top.
fn phone_first_in(tab: BrowserTab, month: Int, sight: Sight, edit inbox: Inbox) {
  tab.click(css("#square-0-{month}"))
  ranked = sight.place()
    .filter(history => history.believed(month) is none)
    .sorted_by(history => -stake(history, month, sight))
  expect tab.texts(css(".ranking b")) == ranked.map(history => history.facility.name)
  expect tab.texts(css(".stake")) == ranked.map(history => {
    roughly(stake(history, month, sight)) + if history.sent[month] is none { "" } else { " off" }
  })

  after_zeros = ranked.filter(history => {
    history.sent[month] is none and history.sent[..month].filter_map(visits => visits).last() == 0
  })

  expect tab.texts(css("li:has(.after-zero) b"))
    == after_zeros.map(history => history.facility.name)

  expect_sheet(tab, month, sight)

  if ranked.first() is some(top) {
    tab.click("Phone {top.facility.name}")
    inbox.phone(top.facility.id)
    expect_sheet(tab, month, Sight { ..sight, everyone: inbox.histories() })
  }

  tab.click("Close")
}

fn stake(history: History, month: Int, sight: Sight) -> Int {
  (history.guess(month, sight.everyone) - (history.sent[month] else 0)).abs()
}

fn expect_sheet(tab: BrowserTab, month: Int, sight: Sight) {
  place = sight.place()
  heard = place.count(history => history.sent[month] is not none)
  var totals: List<Text> = ["{heard} of {place.size}", exactly(sent_in(place, month))]
  if heard < place.size {
    silent = place.filter(history => history.sent[month] is none)
    totals.push(roughly(silent.sum(history => history.guess(month, sight.everyone))))
  }

  expect tab.texts(css(".month-totals dd")) == totals
  expect tab.texts(css("dialog .meter b")) == ["{covered_in(place, month)}%"]
  expect tab.texts(css(".so-far b")) == [sight.headline()]
  expect tab.texts(css(".so-far .silence")) == sight.warnings()
}

// Checks the file's last three columns, which are what's reported, the estimate and the usual
// volume.
fn expect_download(tab: BrowserTab, sight: Sight) {
  var expected = List<Text>()
  for history in sight.place() {
    for month in 0..24 {
      sent = history.sent[month].map(visits => "{visits}") else ""
      guess = if history.believed(month) is none {
        "{history.guess(month, sight.everyone)}"
      } else {
        ""
      }

      expected.push("{sent},{guess},{history.usual}")
    }
  }

  rows = downloaded(tab)[1..].map(line => line.split(',').list()[5..].join(","))
  expect rows == expected
}

test "the page follows calls to a silent district, a wait, and the wait's undoing" {
  set_time_limit(120s)
  expect_session(1, [
    :go_to(Woreda.aroresa.district()),
    :phone_first_in(23),
    :move_bar(0),
    :wait(6),
    :phone_first_in(22),
    :wait(0),
    :go_to(none),
    :start_over,
  ])
}

test "the page follows calls that find closures and typing errors, and a new scenario" {
  set_time_limit(120s)
  expect_session(4, [
    :phone_first_in(10),
    :choose(:third),
    :move_bar(10),
    :invent_another,
    :choose(:fourth),
    :move_bar(4),
    :go_to(Woreda.wondo_genet.district()),
    :phone_first_in(23),
  ])
}

// A session takes seconds, which is too slow for the 200 runs that a parameter would get.
test "the page follows every kind of step, in a shuffled order and a random scenario" {
  set_time_limit(120s)
  var rng = random.new(each(1..=8))
  var steps: List<Step> = [
    :go_to(sidama.districts[rng.below(12)]), :go_to(none), :choose(Quarter.all[rng.below(4)]),
    :move_bar(rng.below(11)), :wait(rng.below(11)), :phone_first_in(rng.below(24)),
    :phone_first_in(rng.between(21, 23)), :flip_switch, :start_over, :invent_another,
  ]
  rng.shuffle(edit steps)
  expect_session(rng.between(1, 10_000), steps)
}
