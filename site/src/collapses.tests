// Figures that stay far from the usual volume for months on end.
import test_tabs { BrowserTab, css }
import ./file_steps { choose_file, enter_figure, tab_with }
import ./opened/sample_files { oct_dec_2024, plain_file, rows_for, with_figure, without }
import ./page_readers { cards, changes, doubted, downloaded }

with test_tabs

fn collapse() -> List<Text> { with_figure(plain_file(), "North,C", oct_dec_2024, "60") }

test "a collapse that lasts three months is a real fall" {
  tab = tab_with(collapse())
  expect tab.texts(css("h1")) == ["The fall is real"]
  expect cards(tab) == ["−24.0%", "−24.0%", "−24.0%"] and doubted(tab).is_empty()
  tab.type("Choose a district", "North")
  tab.click("Biggest fall first")
  expect changes(tab)[0] == "C: −80.0%, −80.0%"
}

test "a zero counts toward a collapse" {
  tab = tab_with(with_figure(collapse(), "North,C", [21], "0"))
  expect cards(tab) == ["−26.0%", "−26.0%", "−26.0%"]
}

test "a collapse of two months is still doubted" {
  tab = tab_with(with_figure(collapse(), "North,C", [21], "300"))
  expect cards(tab) == ["−16.0%", "0.0%", "0.0%"] and doubted(tab) == ["C 2024 11", "C 2024 12"]
}

test "a gap ends a collapse, until a low figure is entered for it" {
  tab = tab_with(without(collapse(), ["North,C"], [22]))
  expect cards(tab) == ["−26.0%", "0.0%", "0.0%"] and doubted(tab) == ["C 2024 10", "C 2024 12"]

  enter_figure(tab, "C, North", "November 2024", "60")
  expect cards(tab) == ["−24.0%", "−24.0%", "−24.0%"] and doubted(tab).is_empty()
  download = downloaded(tab)

  tab.click("Take back C, North, November 2024")
  expect cards(tab) == ["−26.0%", "0.0%", "0.0%"] and doubted(tab) == ["C 2024 10", "C 2024 12"]

  choose_file(tab, "again.csv", download)
  expect cards(tab) == ["−24.0%", "−24.0%", "−24.0%"] and doubted(tab).is_empty()
}

test "figures that are too low and too high by turns are all doubted" {
  tab = tab_with(with_figure(collapse(), "North,C", [22], "3000"))
  expect cards(tab) == ["+74.0%", "0.0%", "0.0%"]
  expect doubted(tab) == ["C 2024 10", "C 2024 11", "C 2024 12"]
}

test "a run goes on into a new year, if each figure is at least four times the usual volume" {
  surge = with_figure(plain_file(), "North,A", [10, 11, 12], "400")
  tab = tab_with(surge)
  expect tab.texts(css("h1")) == ["The fall is real"]
  expect cards(tab) == ["−16.7%", "−16.7%", "−16.7%"] and doubted(tab).is_empty()

  choose_file(tab, "just_under.csv", with_figure(surge, "North,A", [12], "399"))
  expect cards(tab) == ["−16.7%", "0.0%", "0.0%"] and doubted(tab) == ["A 2023 11", "A 2023 12"]
}

test "a new facility that outgrows its first part-month is believed" {
  shrunk = with_figure(plain_file(), "North,D", List.filled_by(12, i => 12 + i), "200")
  opened = rows_for("North,E", month => if month < 11 { 0 } else if month == 11 { 20 } else { 200 })
  tab = tab_with(shrunk + opened)
  expect tab.texts(css("h1")) == ["There’s no clear fall"]
  expect cards(tab) == ["−0.7%", "−0.7%", "−0.7%"] and doubted(tab).is_empty()
}
