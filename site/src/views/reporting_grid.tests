import test_tabs { css, open_tab }
import ../file_steps { tab_with }
import ../opened/sample_files { small_file }
import ../plain_model { History, covered_in, has_typo_in, histories }

import ../sidama { Woreda }

with test_tabs

fn coverage_marks(place: [History]) -> List<Text> {
  List
    .filled_by(24, month => covered_in(place, month))
    .map(share => if share == 100 { "" } else if share == 0 { "0%" } else { "{share}" })
}

test "the region's grid gives the coverage of the region, and then of each district" {
  tab = open_tab("/")
  districts = sidama.districts.flat_map(district => coverage_marks(histories(district)))
  expect tab.texts(css(".square")) == coverage_marks(histories()) + districts
}

test "a district's grid tells a missing report from a reported zero" {
  tab = open_tab("/")
  tab.click(css("[role=grid] .link", text: "Boricha"))
  sent = histories(Woreda.boricha.district()).flat_map(history => history.sent)
  marks = tab.texts(css("tr:not(.whole) .square"))
  expect marks.has("0") and marks.has("?")
  expect marks.map(mark => mark == "0") == sent.map(visits => visits == 0)
  expect marks.map(mark => mark == "?") == sent.map(visits => visits is none)
}

test "the arrow keys move round the grid, and stop at its edge" {
  tab = open_tab("/")
  tab.focus(css(".square[tabindex='0']"))
  for key in ["right", "up", "down", "left"] { tab.press(key) }
  expect tab.is_focused(css("#square-1-22"))
  expect tab.count(css(".square[tabindex='0']")) == 1
}

test "a square is marked just where there's a likely typing error" {
  tab = open_tab("/")
  for i, district in sidama.districts {
    place = histories(district)
    for month in 0..24 {
      expect (tab.count(css("#square-{i + 1}-{month} .diamond")) == 1) == has_typo_in(place, month)
    }
  }
}

test "a wide screen names each year once, and a narrow one at each quarter" {
  tab = open_tab("/")
  expect tab.texts(css("[role=grid] thead b")) == ["2025", "2026"]
  tab.resize(390, 800)
  expect tab.count(css("[role=grid] thead b")) == 8
}

test "a phone cuts no name short, whether it's a district's or a facility's" {
  tab = tab_with(small_file().map(line => {
    line
      .replace("North,A", "North,Boset Health Center 9")
      .replace("North,B,", "North,Boset Health Center 69,")
      .replace("South", "Southern Highlands Woreda 2")
  }))

  tab.resize(360, 740)
  expect not tab.overflows_horizontally(css("[role=grid] tbody tr:last-child th"))
  tab.type("Choose a district", "North")
  for name in ["Boset Health Center 9", "Boset Health Center 69"] {
    expect not tab.overflows_horizontally(css("[role=grid] th", text: name))
  }
}
