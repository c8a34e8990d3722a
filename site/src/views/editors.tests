import test_tabs { BrowserTab, css }
import ../helpers { choose_table, column, link_to, open_still_page }

with test_tabs

fn open_own_table(table: Str) -> BrowserTab {
  tab = open_still_page()
  tab.click("Use your numbers")
  tab.paste("The table as text", table)
  tab.click("Use this table")
  tab
}

fn rewrite(tab: BrowserTab, table: Str) {
  tab.click("Edit as text")
  tab.type("The table as text", table)
  tab.click("Use this table")
}

test "a table that's open as text doesn't erase a place that another tab has added" {
  (one, other) = (open_own_table("Ely,9,3"), open_still_page())
  one.click("Edit as text")
  rewrite(other, "Ely,9,3\nRye,8,1")
  one.type("The table as text", "Ely,9,4")
  one.click("Use this table")
  expect column(other, 1) == ["Ely", "Rye"]
}

test "a place that another tab has renamed isn't counted twice" {
  (one, other) = (open_own_table("Ely,9,3"), open_still_page())
  one.click("Edit Ely")
  rewrite(other, "Great Ely,9,3")
  one.click("Save")
  expect column(other, 1) == ["Great Ely"]
}

test "a place is saved to its own table, though a link has opened another meanwhile" {
  tab = open_own_table("Ely,9,3")
  tab.click("Edit Ely")
  tab.visit(link_to("Usk,7,2"))
  tab.type(css("#successes"), "4")
  tab.click("Save")
  expect column(tab, 1) == ["Ely"] and column(tab, 4) == ["4"]
  choose_table(tab, "Shared with you")
  expect column(tab, 1) == ["Usk"]
}
