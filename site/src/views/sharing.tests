import test_tabs { BrowserTab, css }
import ../helpers {
  choose_table, column, link_to, open_own_table, open_still_page, percentages_box, rewrite,
  save_elsewhere, table_shown,
}

with test_tabs

test "a friend gets the same table from a link, and keeps their changes to it" {
  tab = open_still_page()
  choose_table(tab, "School passes")
  tab.click("Share")
  copied = tab.copied() else panic("nothing was copied")

  friend = open_still_page(address: "/#{copied.cut('#').1 else ""}", browser: "friend")
  expect column(friend, 1) == column(tab, 1) and friend.is_visible("Shared with you")
  friend.click("Edit Central")
  friend.click("Remove")
  friend.reload()
  expect column(friend, 1).size == 17
}

test "a link takes the place of the last one, and leaves your own table alone" {
  tab = open_own_table("Ely,9,3")
  for name in ["Rye", "Usk"] {
    tab.visit(link_to("{name},8,1"))
    expect column(tab, 1) == [name]
  }

  choose_table(tab, "Your own table")
  expect column(tab, 1) == ["Ely"]
}

test "a damaged link is reported, and the page opens as usual" {
  tab = open_still_page(address: "/#table-400-UGxhY2U")
  expect tab.is_visible("That link is damaged. It may have been cut short.")
  expect column(tab, 1).first() == "Little Wickle"
}

test "coming back by the same link doesn't erase your changes" {
  set_time_limit(120s)
  tab = open_still_page(address: link_to("Ely,9,3"))
  rewrite(tab, "Ely,9,3\nRye,8,1")
  tab.close()
  expect table_shown(open_still_page(address: link_to("Ely,9,3"))) == "Ely,9,3\nRye,8,1"
}

test "Reset goes back to the link's own numbers" {
  tab = open_still_page(address: link_to("Ely,9,3"))
  rewrite(tab, "Ely,9,4")
  tab.reload()
  tab.click("Reset")
  expect table_shown(tab) == "Ely,9,3" and tab.is_disabled("Reset")
}

test "a link asks just when it would erase changes, and then does as it's told" {
  set_time_limit(120s)
  (steps, held) = each(
    (["Edit Ely", "Remove"][..], "Rye,8,1"),
    (["Edit Ely", "Remove", "Reset"][..], "Ely,9,3\nRye,8,1"),
    (["Edit Ely", "Remove", "Undo"][..], "Ely,9,3\nRye,8,1"),
  )
  first = "Ely,9,3\nRye,8,1"
  tab = open_still_page(address: link_to(first))
  for step in steps { tab.click(step) }
  for next in [first, "Usk,7,2", "Rye,8,1"] {
    tab.visit(link_to(next))
    would_erase = held != first and held != next
    expect tab.is_visible("Keep my changes") == would_erase
    if would_erase {
      tab.click("Keep my changes")
      expect table_shown(tab) == held
      tab.visit(link_to(next))
      tab.click("Open the link")
    }

    expect table_shown(tab) == next
    if next != held { tab.click("Undo") }
    expect table_shown(tab) == held
  }
}

test "a shared table that was saved before links were remembered still opens, and is protected" {
  tab = open_still_page()
  tab.store(
    :local,
    "villages.tables",
    `{"changed":[["shared",{"headings":{"tries":"Tries","successes":"Successes"},"places":[{"name":"Ely","score":{"successes":3,"tries":9}}]}]]}`,
  )
  tab.visit(link_to("Usk,7,2"))
  tab.click("Keep my changes")
  expect table_shown(tab) == "Ely,9,3"
}

// People keep links and saves, so don't remake these.
test "a link or a save from before there were years has four steps, and no year to choose" {
  tab = open_still_page()
  if each(true, false) {
    tab.visit("/#table-38-UGxhY2UsVHJpZXMsU3VjY2Vzc2VzCkVseSw5LDMKUnllLDgsMQo")
  } else {
    tab.store(
      :local,
      "villages.tables",
      `{"changed":[["own",{"headings":{"tries":"Tries","successes":"Successes"},"places":[{"name":"Ely","score":{"successes":3,"tries":9}},{"name":"Rye","score":{"successes":1,"tries":8}}]}]]}`,
    )
    choose_table(tab, "Your own table")
  }

  expect table_shown(tab) == "Ely,9,3\nRye,8,1" and tab.count(css("[role=tab]")) == 4
  expect not tab.is_visible("Year shown")
  choose_table(tab, "Five years of the raffle")
  expect tab.is_visible("Year shown") and tab.count(css("[role=tab]")) == 5
}

// Each holds "Place,Pupils,Passed (%)" and "Ely,120,90", as the page once wrote them.
test "an older link or save keeps its counts, and loses the % in its heading" {
  tab = open_still_page()
  if each(true, false) {
    tab.visit("/#table-35-UGxhY2UsUHVwaWxzLFBhc3NlZCAoJSkKRWx5LDEyMCw5MAo")
  } else {
    tab.store(
      :local,
      "villages.tables",
      `{"changed":[["own",{"headings":{"tries":"Pupils","successes":"Passed (%)"},"places":[{"name":"Ely","score":{"successes":90,"tries":120}}]}]]}`,
    )
    choose_table(tab, "Your own table")
  }

  expect table_shown(tab) == "Ely,120,90" and tab.texts(css("thead th"))[3] == "Passed"
  tab.click("Edit as text")
  expect tab.value("The table as text") == "Place,Pupils,Passed\nEly,120,90\n"
  expect not tab.is_checked(percentages_box)
}

test "a link or a saved table keeps a place that looks like a total" {
  table = "Ely,10,3\nRye,200,20\nTotal,210,23"
  tab = open_still_page(address: link_to(table))
  expect table_shown(tab) == table

  save_elsewhere(tab, table)
  choose_table(tab, "Your own table")
  tab.reload()
  expect table_shown(tab) == table
}

test "a link or a saved table keeps a year called Total" {
  tab = open_still_page(address: link_to("Place,Year,Tickets,Won\nEly,2024,20,4\nEly,Total,20,4"))
  expect table_shown(tab) == "Ely,40,8"
  tab.reload()
  expect table_shown(tab) == "Ely,40,8"
}

test "a link that's opened while a form is asking gets to ask too, and the typing stays" {
  tab = open_still_page(address: link_to("Ely,9,3\nRye,8,1"))
  for step in ["Edit Ely", "Remove", "Use your numbers"] { tab.click(step) }
  tab.type("The table as text", "Hay,5,1")
  tab.press("escape")
  expect tab.is_visible("Discard what you've typed?")
  tab.visit(link_to("Wye,6,1"))
  expect tab.is_visible("Replace your changes?")
  tab.click("Open the link")
  expect table_shown(tab) == "Wye,6,1" and tab.value("The table as text") == "Hay,5,1"
}

table Question | words: Str {
  discard      | "Discard what you've typed?"
  overwrite    | "Replace the newer table?"
  empty        | "Empty your own table?"
  replace      | "Replace your changes?"
}

// The shared table is saved as this with no link behind it, so it counts as changed.
const changed_table = "Rye,8,1"

fn bring_up(tab: BrowserTab, question: Question) {
  if question is :discard | :overwrite {
    tab.click("Use your numbers")
    tab.type("The table as text", "Hay,5,1")
  }

  match question {
    :discard => tab.press("escape")
    :overwrite => {
      save_elsewhere(tab, "Usk,7,3", shared: changed_table)
      tab.click("Use this table")
      save_elsewhere(tab, "Usk,7,2", shared: changed_table)
    }
    :empty => tab.click("Reset")
    :replace => tab.visit(link_to("Wem,4,1"))
  }
}

test "whatever is being asked, a link declines it, and then opens or asks as it always does" {
  set_time_limit(120s)
  (tab, question) = (open_still_page(), each(Question.all))
  for (linked, answer, shown) in [
    ("Wye,6,1", some("Open the link"), "Wye,6,1"),
    ("Wye,6,1", some("Keep my changes"), "Rye,8,1"),
    ("Rye,8,1", none, "Rye,8,1"),
  ] {
    save_elsewhere(tab, "Usk,7,2", shared: changed_table)
    choose_table(tab, "Your own table")
    bring_up(tab, question)
    expect tab.is_visible(question.words)
    tab.visit(link_to(linked))
    expect tab.is_visible("Replace your changes?") == (answer is not none)
    if answer is some(button) { tab.click(button) }
    expect tab.count(css("dialog.confirm")) == 0 and table_shown(tab) == shown

    if question is :discard | :overwrite {
      expect tab.value("The table as text") == "Hay,5,1"
      tab.click("Cancel")
    }

    choose_table(tab, "Your own table")
    expect table_shown(tab) == "Usk,7,2"
  }
}
