import test_tabs { css, open_tab }
import ../helpers { skip }

with test_tabs

test "the log lists flags as they're raised and cleared, with the latest first" {
  tab = open_tab("/")
  tab.click("Log")
  expect tab.is_visible("Flags, full tanks and the truck's visits will be listed here.")
  skip(tab, 3)
  tab.click("Lay 65 m on Lantern Trail")
  expect tab.texts(css(".log time"))[..2] == ["14:45", "14:44"]
  lines = tab.texts(css(".log span"))
  expect lines[..2]
    == ["Woodland has a toilet in reach again.", "Woodland has no reachable toilet."]
  expect lines[lines.size - 2] == "E Welfare is empty and open."
}
