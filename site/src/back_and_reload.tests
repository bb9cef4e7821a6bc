// What Back, Forward and a reload keep, among scenarios and files.
import random { Rng }
import test_tabs { BrowserTab, css, open_tab }
import ./address { Address }
import ./file_steps { choose_file, tab_with, tab_with_an_entry }
import ./opened/sample_files { plain_file, small_file, with_a_gap }
import ./page_readers { cards, listed_entries }
import ./rules/calendar { Quarter }

with test_tabs

// Among scenarios.

test "the quarter and the required share outlast a reload, and Back and Forward leave them alone" {
  tab = open_tab("/")
  tab.type("Choose a district", "Hula")
  tab.type("Quarter", "Jul–Sep 2026")
  tab.type(css("#bar"), "80")
  if each(true, false) { tab.reload() }
  tab.back()
  expect tab.address() == "/?scenario=1&quarter=third&require=80"
  tab.type(css("#bar"), "70")
  tab.forward()
  expect tab.address() == "/?scenario=1&district=hula&quarter=third"
  expect tab.value("Quarter") == "third" and tab.value(css("#bar")) == "70"
}

fn phone_aleta_wendo(tab: BrowserTab) {
  tab.type("Choose a district", "Aleta Wendo")
  tab.click("December 2026: 84%")
  tab.click("Phone Wename Health Center")
  tab.click("Phone Wenela Health Center")
  tab.click("Close")
}

test "Back keeps the calls, and a fresh browser opens on them and the settings" {
  tab = open_tab("/?scenario=5")
  phone_aleta_wendo(tab)
  if each(true, false) { tab.reload() }
  tab.back()
  expect tab.value("Choose a district") == "" and tab.is_visible("2 facilities phoned")
  expect tab.has_text(
    css(".headline"),
    "that 22 silent facilities stayed open. If they closed, up to ≈38,688 of",
  )

  tab.type("Choose a district", "Aleta Wendo")
  tab.type("Quarter", "Jul–Sep 2026")
  tab.type(css("#bar"), "80")
  fresh = open_tab(tab.address(), browser: "fresh")
  expect fresh.value("Choose a district") == "aleta_wendo" and fresh.value("Quarter") == "third"
  expect fresh.value(css("#bar")) == "80" and fresh.is_visible("2 facilities phoned")
  expect cards(fresh) == ["+2.1%", "+2.1%", "+2.1%"]
}

test "each scenario's address has its own calls, which Back finds even after a reload" {
  tab = open_tab("/?scenario=5&wait=2")
  phone_aleta_wendo(tab)
  with_calls = tab.address()
  tab.click("Invent another")
  expect tab.address() == "/?scenario=6"
  if each(true, false) { tab.reload() }
  tab.back()
  expect tab.address() == with_calls
  tab.back()
  expect tab.is_visible("2 facilities phoned") and tab.value(css("#wait")) == "2"
  tab.forward()
  tab.forward()
  expect tab.address() == "/?scenario=6" and tab.is_visible("0 facilities phoned")
}

test "starting over keeps the settings, and Back doesn't bring the calls back" {
  tab = open_tab("/?scenario=5&require=80&wait=2")
  phone_aleta_wendo(tab)
  tab.click("Start over")
  if each(true, false) { tab.reload() }
  tab.back()
  expect tab.address() == "/?scenario=5&require=80" and tab.is_disabled("Start over")
}

test "another scenario starts afresh at the region, and Back finds the first as it was left" {
  tab = open_tab("/?district=dale")
  tab.type(css("#wait"), "3")
  tab.click("Invent another")
  expect tab.texts(css("h1")) == ["The fall is real"]
  expect tab.value(css("#wait")) == "0" and tab.value("Choose a district") == ""
  tab.type("Choose a district", "Hula")
  expect tab.address() == "/?scenario=2&district=hula"
  tab.back()
  tab.back()
  expect tab.value(css("#wait")) == "3" and tab.value("Choose a district") == "dale"
}

// With a file.

fn open_file(tab: BrowserTab) { choose_file(tab, "plain.csv", plain_file()) }

fn settings(tab: BrowserTab) -> (Text, Text) { (tab.value("Quarter"), tab.value(css("#bar"))) }

test "a scenario and a file each keep their own quarter and share, whichever is on show" {
  tab = open_tab("/?scenario=5&quarter=third&require=80")
  open_file(tab)
  expect settings(tab) == ("fourth", "80") and tab.has_text(css(".question"), "Oct–Dec 2023")
  tab.type("Quarter", "Jan–Mar 2024")
  tab.type(css("#bar"), "60")
  tab.back()
  expect settings(tab) == ("third", "80") and tab.has_text(css(".question"), "Jul–Sep 2025")
  expect cards(tab) == ["+5.8%", "+3.1%", "+3.0%"]
  tab.click("Invent another")
  tab.click("Return to your file")
  expect settings(tab) == ("first", "60") and tab.address() == "/?file=1&require=60"
  tab.click("Close file")
  expect tab.address() == "/?scenario=6&quarter=third&require=80"
}

test "a file that's asked for starts with the scenario's share, unless the page loaded at a file" {
  tab = open_tab("/?require=80")
  open_file(tab)
  tab.type(css("#bar"), "60")
  is_reloaded = each(false, true)
  if is_reloaded {
    tab.reload()
    open_file(tab)
  }

  tab.type(css("#bar"), "55")
  tab.click("Close file")
  tab.back()
  open_file(tab)
  expect tab.value(css("#bar")) == if is_reloaded { "60" } else { "80" }
}

test "a file's address asks for the file, and closing it returns to the scenario" {
  tab = open_tab("/?scenario=5")
  tab.type(css("#wait"), "2")
  choose_file(tab, "north.csv", small_file())
  tab.type("Choose a district", "North")
  expect tab.address() == "/?file=1&district=1"

  fresh = open_tab(tab.address(), browser: "fresh")
  expect fresh.texts(css("h1")) == ["Open the file to see its figures"]
  expect fresh.count(css(".headline, .trend-card, .tile")) == 0 and fresh.is_visible("Open a file")
  fresh.click("See the invented scenarios")
  expect fresh.is_visible("Scenario 1")

  tab.click("Close file")
  expect tab.address() == "/?scenario=5&wait=2" and cards(tab) == ["−14.0%", "+0.6%", "−1.9%"]
  tab.back()
  expect tab.texts(css("h1")) == ["Open the file to see its figures"]
}

test "after a reload, the file can be opened again with the same required share" {
  tab = tab_with(small_file())
  tab.type(css("#bar"), "85")
  tab.reload()
  expect tab.title() == "Trends With Missing Reports" and tab.count(css(".headline")) == 0
  choose_file(tab, "small.csv", small_file())
  expect tab.value(css("#bar")) == "85" and cards(tab) == ["0.0%", "0.0%", "0.0%"]
}

test "Back and Forward ask nothing, and lose no entry" {
  tab = tab_with_an_entry()
  before = tab.texts(css("main"))
  tab.back()
  expect tab.value("Choose a district") == "" and listed_entries(tab).size == 1
  tab.back()
  expect cards(tab) == ["−19.4%", "−1.0%", "−0.2%"] and listed_entries(tab).is_empty()
  tab.forward()
  tab.forward()
  expect tab.texts(css("main")) == before and tab.browser_messages().is_empty()
  tab.reload()
  expect tab.browser_messages() == ["Leave site?"]
}

test "entries that Back has put out of sight can be returned to, and are still asked about" {
  tab = tab_with_an_entry()
  tab.back()
  tab.back()
  tab.click("Invent another")
  choose_file(tab, "next.csv", small_file())
  tab.click("Cancel")
  tab.click("Return to your file")
  expect listed_entries(tab) == ["May 2024: 777 in place of a missing report"]
  tab.back()
  tab.reload()
  expect tab.browser_messages() == ["Leave site?"]
}

test "an earlier file's address never shows a later file" {
  tab = tab_with(with_a_gap())
  choose_file(tab, "next.csv", small_file())
  tab.back()
  expect tab.texts(css("h1")) == ["Open the file to see its figures"]
  tab.click("Return to your file")
  expect tab.title() == "next · Trends With Missing Reports"
}

test "Back closes a file's gap list, with whatever was being typed in it" {
  tab = tab_with(with_a_gap())
  tab.click("May 2024: 85%")
  tab.click("Enter figure for C, North")
  tab.back()
  expect tab.count(css("dialog")) == 0 and tab.is_visible("Scenario 1")
}

// Back to a scenario, after a reload with a file on show.

test "Back finds the scenario's own quarter" {
  tab = open_tab("/?scenario=5&quarter=third")
  open_file(tab)
  tab.reload()
  tab.back()
  expect tab.address() == "/?scenario=5&quarter=third" and tab.value("Quarter") == "third"
  expect tab.texts(css("h1")) == ["There’s no clear fall"]
  expect cards(tab) == ["+5.8%", "+3.1%", "+3.0%"]
}

test "the scenario and the file each keep their own required share" {
  tab = open_tab("/?scenario=5")
  open_file(tab)
  tab.type(css("#bar"), "90")
  tab.reload()
  tab.back()
  expect tab.address() == "/?scenario=5" and tab.value(css("#bar")) == "70"
  expect cards(tab) == ["−14.5%", "+0.6%", "−1.9%"]
  tab.forward()
  open_file(tab)
  expect tab.value(css("#bar")) == "90"
}

test "the first scenario that Back reaches gives the settings, and going further loses none" {
  tab = open_tab("/?scenario=5&quarter=third")
  tab.type("Choose a district", "Hula")
  tab.type("Quarter", "Oct–Dec 2026")
  tab.type(css("#bar"), "80")
  open_file(tab)
  tab.reload()
  tab.back()
  tab.back()
  expect tab.address() == "/?scenario=5&require=80"
}

test "a visit to the first scenario on the way takes nothing from the one that was left" {
  url = "/?scenario=1&quarter=third&require=80&wait=2"
  tab = open_tab(url)
  open_file(tab)
  tab.type(css("#bar"), "90")
  tab.reload()
  tab.click("See the invented scenarios")
  expect tab.address() == "/?scenario=1"
  match each("at once", "after a district", "after another reload") {
    "after a district" => {
      tab.type("Choose a district", "Hula")
      tab.back()
    }
    "after another reload" => {
      open_file(tab)
      tab.reload()
      tab.back()
    }
    else => {}
  }

  tab.back()
  tab.back()
  expect tab.address() == url
}

test "a setting that's chosen on such a visit is kept, as any other is" {
  tab = open_tab("/?scenario=5&quarter=third&require=80")
  open_file(tab)
  tab.reload()
  tab.click("See the invented scenarios")
  tab.type(css("#bar"), "60")
  tab.back()
  tab.back()
  expect tab.address() == "/?scenario=5&quarter=third&require=60"
}

// None of these changes anything about a scenario. A reload is always with a file on show.
type Detour = set_share | set_quarter | drill | reload | reopen | leave

fn make_detour(tab: BrowserTab, detour: Detour, edit rng: Rng) {
  is_file_on_show = tab.is_visible("Close file")
  if detour is :leave {
    if is_file_on_show { return tab.click("Close file") }
    if tab.address().contains("file=") { tab.click("See the invented scenarios") }
    return
  }

  if not is_file_on_show or detour is :reopen { open_file(tab) }
  match detour {
    :set_share => tab.type(css("#bar"), "{50 + 5 * rng.below(11)}")
    :set_quarter => tab.type("Quarter", "{Quarter.all[rng.below(4)].label} 2024")
    :drill => tab.type("Choose a district", "North")
    :reload => tab.reload()
    :reopen | :leave => {}
  }
}

test "whatever is done with files and reloads, Back finds a scenario just as it was left" {
  set_time_limit(120s)
  var rng = random.new(each(1..=16)), detours: List<Detour> = Detour.all + [Detour.reload, :leave]
  url = Address {
    scenario: [1, 5][rng.below(2)],
    district: :hula,
    quarter: Quarter.all[rng.below(4)],
    bar: [50, 70, 85][rng.below(3)],
    weeks_waited: rng.below(3),
  }.href()

  tab = open_tab(url)
  before = tab.texts(css("main"))

  rng.shuffle(edit detours)
  for detour in detours[..rng.between(3, detours.size)] { make_detour(tab, detour, edit rng) }

  while not tab.address().contains("hula") { tab.back() }
  expect tab.address() == url and tab.texts(css("main")) == before
}
