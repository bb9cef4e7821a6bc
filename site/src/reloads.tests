// Going back to a scenario, after a reload with a file on show.
import random { Rng }
import test_tabs { BrowserTab, css, open_tab }
import ./address { Address }
import ./file_steps { choose_file }
import ./opened/sample_files { plain_file }
import ./page_readers { cards }
import ./rules/calendar { Quarter }

with test_tabs

fn open_file(tab: BrowserTab) { choose_file(tab, "plain.csv", plain_file()) }

test "Back finds the scenario's own quarter" {
  tab = open_tab("/?scenario=5&quarter=third")
  open_file(tab)
  tab.reload()
  tab.back()
  expect tab.address() == "/?scenario=5&quarter=third" and tab.value("Quarter") == "third"
  expect tab.texts(css("h1")) == ["There’s no clear fall"]
  expect cards(tab) == ["+5.8%", "+3.1%", "+3.0%"]
}

test "the scenario and the file each keep their own required share" {
  tab = open_tab("/?scenario=5")
  open_file(tab)
  tab.type(css("#bar"), "90")
  tab.reload()
  tab.back()
  expect tab.address() == "/?scenario=5" and tab.value(css("#bar")) == "70"
  expect cards(tab) == ["−14.5%", "+0.6%", "−1.9%"]
  tab.forward()
  open_file(tab)
  expect tab.value(css("#bar")) == "90"
}

test "the first scenario that Back reaches gives the settings, and going further loses none" {
  tab = open_tab("/?scenario=5&quarter=third")
  tab.type("Choose a district", "Hula")
  tab.type("Quarter", "Oct–Dec 2026")
  tab.type(css("#bar"), "80")
  open_file(tab)
  tab.reload()
  tab.back()
  tab.back()
  expect tab.address() == "/?scenario=5&require=80"
}

test "a visit to the first scenario on the way takes nothing from the one that was left" {
  url = "/?scenario=1&quarter=third&require=80&wait=2"
  tab = open_tab(url)
  open_file(tab)
  tab.type(css("#bar"), "90")
  tab.reload()
  tab.click("See the invented scenarios")
  expect tab.address() == "/?scenario=1"
  match each("at once", "after a district", "after another reload") {
    "after a district" => {
      tab.type("Choose a district", "Hula")
      tab.back()
    }
    "after another reload" => {
      open_file(tab)
      tab.reload()
      tab.back()
    }
    else => {}
  }

  tab.back()
  tab.back()
  expect tab.address() == url
}

test "a setting that's chosen on such a visit is kept, as any other is" {
  tab = open_tab("/?scenario=5&quarter=third&require=80")
  open_file(tab)
  tab.reload()
  tab.click("See the invented scenarios")
  tab.type(css("#bar"), "60")
  tab.back()
  tab.back()
  expect tab.address() == "/?scenario=5&quarter=third&require=60"
}

// None of these changes anything about a scenario. A reload is always with a file on show.
type Detour = set_share | set_quarter | drill | reload | reopen | leave

fn make_detour(tab: BrowserTab, detour: Detour, edit rng: Rng) {
  is_file_on_show = tab.is_visible("Close file")
  if detour is :leave {
    if is_file_on_show { return tab.click("Close file") }
    if tab.address().contains("file=") { tab.click("See the invented scenarios") }
    return
  }

  if not is_file_on_show or detour is :reopen { open_file(tab) }
  match detour {
    :set_share => tab.type(css("#bar"), "{50 + 5 * rng.below(11)}")
    :set_quarter => tab.type("Quarter", "{Quarter.all[rng.below(4)].label} 2024")
    :drill => tab.type("Choose a district", "North")
    :reload => tab.reload()
    :reopen | :leave => {}
  }
}

test "whatever is done with files and reloads, Back finds a scenario just as it was left" {
  set_time_limit(120s)
  var rng = random.new(each(1..=16)), detours: List<Detour> = Detour.all + [Detour.reload, :leave]
  url = Address {
    scenario: [1, 5][rng.below(2)],
    district: :hula,
    quarter: Quarter.all[rng.below(4)],
    bar: [50, 70, 85][rng.below(3)],
    weeks_waited: rng.below(3),
  }.href()

  tab = open_tab(url)
  before = tab.texts(css("main"))

  rng.shuffle(edit detours)
  for detour in detours[..rng.between(3, detours.size)] { make_detour(tab, detour, edit rng) }

  while not tab.address().contains("hula") { tab.back() }
  expect tab.address() == url and tab.texts(css("main")) == before
}
