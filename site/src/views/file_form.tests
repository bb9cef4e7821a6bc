import test_tabs { css, open_tab, role }
import ../opened/rows { rows_in }

test "the example is in the form that's read" {
  expect rows_in(example).map(row => row.report?.visits) == [1250, none]
}

test "the form is explained on request, and wherever the page asks for the file" with test_tabs {
  advice = "Give zeros for the months before a facility opened,"
  expect open_tab("/?file=1").is_visible(advice)
  tab = open_tab("/")
  tab.click("File format")
  expect tab.is_visible(advice)
    and tab.has_text(css("pre"), "district,facility,year,month,reported")
  tab.press("escape")
  expect tab.count(role(:dialog)) == 0
}
