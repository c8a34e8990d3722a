import test_tabs
import ../helpers { choose_table, column, link_to, open_still_page, rewrite, table_shown }

with test_tabs

test "a friend gets the same table from a link, and keeps their changes to it" {
  tab = open_still_page()
  choose_table(tab, "School passes")
  tab.click("Share")
  copied = tab.copied() else panic("nothing was copied")

  friend = open_still_page(address: "/#{copied.cut('#').1 else ""}", browser: "friend")
  expect column(friend, 1) == column(tab, 1) and friend.is_visible("Shared with you")
  friend.click("Edit Central")
  friend.click("Remove")
  friend.reload()
  expect column(friend, 1).size == 17
}

test "a link takes the place of the last one, and leaves your own table alone" {
  tab = open_still_page()
  tab.click("Use your numbers")
  tab.type("The table as text", "Ely,9,3")
  tab.click("Use this table")
  for name in ["Rye", "Usk"] {
    tab.visit(link_to("{name},8,1"))
    expect column(tab, 1) == [name]
  }

  choose_table(tab, "Your own table")
  expect column(tab, 1) == ["Ely"]
}

test "a damaged link is reported, and the page opens as usual" {
  tab = open_still_page(address: "/#table-400-UGxhY2U")
  expect tab.is_visible("That link is damaged. It may have been cut short.")
  expect column(tab, 1).first() == "Little Wickle"
}

test "coming back by the same link doesn't erase your changes" {
  tab = open_still_page(address: link_to("Ely,9,3"))
  rewrite(tab, "Ely,9,3\nRye,8,1")
  tab.close()
  expect table_shown(open_still_page(address: link_to("Ely,9,3"))) == "Ely,9,3\nRye,8,1"
}

test "Reset goes back to the link's own numbers" {
  tab = open_still_page(address: link_to("Ely,9,3"))
  rewrite(tab, "Ely,9,4")
  tab.reload()
  tab.click("Reset")
  expect table_shown(tab) == "Ely,9,3" and tab.is_disabled("Reset")
}
