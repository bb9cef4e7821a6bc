// README.md's example, opened and judged just as it says.
import test_tabs { css }
import ./file_steps { tab_with }
import ./page_readers { cards }

with test_tabs

const readme: [u8] = embed "../../README.md"

fn example() -> List<Text> {
  text = readme.utf8() else panic("README.md is text")
  rest = text.cut_text("```csv\n").1 else panic("README.md has an example")
  rest.cut_text("```").0.lines().map(line => Text(line))
}

test "the example gets the verdicts that README.md gives, before and after its two entries" {
  tab = tab_with(example())
  expect tab.texts(css("h1"))
    == ["The fall seems to come mainly from missing reports, if silent facilities stayed open"]
  expect cards(tab) == ["−13.3%", "Not called", "0.0%"]

  for month in ["Nov 2024", "Dec 2024"] {
    tab.click(css(".months .meter-label", text: month))
    tab.click("Enter figure for Hill Clinic, North")
    tab.type(css(".entry-form input"), "0")
    tab.click("Save")
    tab.click("Close")
  }

  expect tab.texts(css("h1")) == ["The fall is real"]
}
