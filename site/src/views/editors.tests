import test_tabs { BrowserTab, css }
import ../helpers {
  choose_table, choose_year, chosen_year, column, link_to, message, open_own_table, open_still_page,
  rewrite, save_elsewhere, table_shown, years_offered,
}
import ../samples { three_years }

with test_tabs

test "an empty table offers both forms, and can be shared once it has a place" {
  tab = open_still_page()
  choose_table(tab, "Your own table")
  expect tab.is_disabled("Share")
  tab.click("Enter places one by one")
  expect tab.texts(css("dialog h2")) == ["Add a place"]
  for button in ["Cancel", "Paste a table"] { tab.click(button) }
  tab.type("The table as text", "Ely,10,3")
  for button in ["Use this table", "Share"] { tab.click(button) }
  expect tab.is_visible("Copied a link to this table.")
}

test "a table that's open as text doesn't erase a place that another tab has added" {
  set_time_limit(120s)
  (one, other) = (open_own_table("Ely,9,3"), open_still_page())
  one.click("Edit as text")
  rewrite(other, "Ely,9,3\nRye,8,1")
  one.type("The table as text", "Ely,9,4")
  one.click("Use this table")
  expect column(other, 1) == ["Ely", "Rye"]

  one.click("Keep editing")
  expect column(other, 1) == ["Ely", "Rye"] and one.value("The table as text") == "Ely,9,4"
  one.click("Use this table")
  one.click("Replace it")
  expect table_shown(other) == "Ely,9,4" and not one.is_visible("The table as text")
}

test "a place that another tab has renamed isn't counted twice" {
  set_time_limit(120s)
  (one, other) = (open_own_table("Ely,9,3"), open_still_page())
  one.click("Edit Ely")
  rewrite(other, "Great Ely,9,3")
  one.click("Save")
  expect column(other, 1) == ["Great Ely"]
}

test "a place is saved to its own table, though a link has opened another meanwhile" {
  tab = open_own_table("Ely,9,3")
  tab.click("Edit Ely")
  tab.visit(link_to("Usk,7,2"))
  tab.type(css("#successes"), "4")
  tab.click("Save")
  expect column(tab, 1) == ["Ely"] and column(tab, 4) == ["4"]
  choose_table(tab, "Shared with you")
  expect column(tab, 1) == ["Usk"]
}

type Change = add_wem | recount_ely | remove_ely | retype

fn begin(tab: BrowserTab, change: Change) {
  match change {
    :add_wem => {
      tab.click("Add a place")
      tab.type("Name", "Wem")
      tab.type(css("#tries"), "6")
      tab.type(css("#successes"), "0")
    }
    :recount_ely | :remove_ely => {
      tab.click("Edit Ely")
      tab.type(css("#successes"), "4")
    }
    :retype => {
      tab.click("Edit as text")
      tab.type("The table as text", "Wem,6,0")
    }
  }
}

table button_for(change: Change) -> Str {
  :add_wem     => "Add"
  :recount_ely => "Save"
  :remove_ely  => "Remove"
  :retype      => "Use this table"
}

test "whatever another tab does while a form is open, both changes are kept or the form says why" {
  set_time_limit(120s)
  (tab, change) = (open_still_page(), each(Change.all))
  choose_table(tab, "Your own table")
  for theirs in ["Ely,9,3\nRye,8,2", "Ely,10,3\nRye,8,1", "Great Ely,9,3\nRye,8,1", "Rye,8,1"] {
    save_elsewhere(tab, "Ely,9,3\nRye,8,1")
    begin(tab, change)
    save_elsewhere(tab, theirs)
    tab.click(button_for(change))

    is_a_clash = change == :retype or (change != :add_wem and not theirs.starts_with("Ely,9,3"))
    expect tab.has_text(css("body"), "since you opened this form") == is_a_clash
    expected: Text = match change {
      :add_wem => "{theirs}\nWem,6,0"
      :recount_ely if not is_a_clash => theirs.replace("Ely,9,3", "Ely,9,4")
      :remove_ely if not is_a_clash => theirs.replace("Ely,9,3\n", "")
      else => theirs
    }

    tab.reload()
    expect table_shown(tab) == expected
  }
}

type Slip = escape | many_escapes | click_outside | drop_file

fn make(tab: BrowserTab, slip: Slip) {
  match slip {
    :escape => tab.press("escape")
    :many_escapes => for _ in 0..5 { tab.press("escape") }
    :click_outside => {
      tab.point_at(css("dialog"), -20.0, 20.0)
      tab.pointer_down()
      tab.pointer_up()
    }
    :drop_file => tab.drop_files(css("textarea"), ["wards.csv"])
  }
}

test "what's typed in a form outlasts any slip, and the browser asks before it's left behind" {
  set_time_limit(120s)
  (change, field, slips) = each(
    (Change.add_wem, "#place-name", Slip.all[..3]),
    (Change.recount_ely, "#successes", Slip.all[..3]),
    (Change.retype, "textarea", Slip.all[..]),
  )
  tab = open_own_table("Ely,9,3")
  tab.add_file("wards.csv", "text/csv", "North,40,3".bytes)
  begin(tab, change)
  typed = tab.value(css(field))
  for slip in slips {
    make(tab, slip)
    if tab.is_visible("Keep editing") { tab.click("Keep editing") }
    expect tab.count(css(field)) == 1 and tab.value(css(field)) == typed
  }

  tab.reload()
  expect tab.browser_messages() == ["Leave site?"]
}

test "a form with nothing to lose asks nothing" {
  tab = open_own_table("Ely,9,3")
  for button in ["Add a place", "Edit Ely", "Edit as text"] {
    tab.click(button)
    tab.press("escape")
    expect tab.count(css("dialog")) == 0
  }

  begin(tab, :add_wem)
  tab.click("Add")
  tab.reload()
  expect tab.browser_messages().is_empty()
}

// These are all the lines that "Edit as text" has, without the headings.
fn all_lines(tab: BrowserTab) -> Text {
  tab.click("Edit as text")
  lines = tab.value("The table as text").lines()[1..].join(" ")
  tab.click("Cancel")
  lines
}

const first_two_years =
  "Ely,2023,10,3 Rye,2023,200,20 Hay,2023,90,1 Ely,2024,10,0 Rye,2024,200,60 Hay,2024,100,30"

test "an edit changes just the chosen year, and a reload, a link and the text form keep them all" {
  set_time_limit(120s)
  tab = open_own_table(three_years)
  choose_year(tab, "2025")
  tab.click("Edit Ely")
  expect tab.texts(css("dialog h2")) == ["Edit Ely in 2025"] and tab.value(css("#tries")) == "20"
  tab.type(css("#successes"), "1")
  for button in ["Save", "Share"] { tab.click(button) }
  copied = tab.copied() else panic("nothing was copied")
  choose_year(tab, "All years")
  expect table_shown(tab) == "Ely,40,4\nHay,190,31\nRye,600,100"

  expected = "{first_two_years} Ely,2025,20,1 Rye,2025,200,20"
  tab.reload()
  expect all_lines(tab) == expected
  for button in ["Edit as text", "Use this table"] { tab.click(button) }
  expect all_lines(tab) == expected and tab.is_disabled("Undo")
  friend = open_still_page(address: "/#{copied.cut('#').1 else ""}", browser: "friend")
  expect all_lines(friend) == expected
}

test "a year disappears with its last place, and Undo brings it back" {
  set_time_limit(120s)
  tab = open_own_table(three_years)
  choose_year(tab, "2025")
  for button in ["Edit Ely", "Remove", "Edit Rye", "Remove"] { tab.click(button) }
  expect years_offered(tab) == ["All years", "2023", "2024"] and chosen_year(tab) == "All years"
  tab.click("Undo")
  expect all_lines(tab) == "{first_two_years} Rye,2025,200,20" and table_shown(tab) == "Rye,200,20"

  // The next Undo is of another year than the one that's shown, and still isn't out of sight.
  choose_year(tab, "2023")
  tab.click("Undo")
  expect chosen_year(tab) == "All years" and table_shown(tab).starts_with("Ely,40,12")
}

test "under All years, the page asks which year, of those that the place has" {
  set_time_limit(120s)
  tab = open_own_table(three_years)
  tab.click("Edit Hay")
  expect tab.texts(css("dialog button")) == ["2023", "2024", "Cancel"]
  tab.click("2024")
  expect tab.value(css("#tries")) == "100" and tab.is_focused("Name")
  tab.type("Name", "Wye")
  for button in ["Save", "Add a place", "2025"] { tab.click(button) }
  expect tab.texts(css("dialog h2")) == ["Add a place in 2025"]

  for (name, tries, answer) in [
    ("Rye", "6", "There's already a place called Rye in 2025."),
    ("Hay", "1999999911", "Hay can have at most 2,000,000,000 tries in all its years together."),
    ("Hay", "6", "Added Hay."),
  ] {
    tab.type("Name", name)
    tab.type(css("#tries"), tries)
    tab.type(css("#successes"), "0")
    tab.click("Add")
    expect message(tab) == answer
  }

  tab.click("Close")
  expect all_lines(tab)
    == first_two_years.replace("Hay,2024", "Wye,2024")
      + " Ely,2025,20,9 Rye,2025,200,20 Hay,2025,6,0"
}

test "two tabs that edit the same place in different years keep each other's changes" {
  set_time_limit(120s)
  (one, other) = (open_own_table(three_years), open_still_page())
  for (tab, year) in [(one, "2025"), (other, "2024")] {
    for button in ["Edit Ely", year] { tab.click(button) }
    tab.type(css("#successes"), "5")
  }

  for tab in [other, one] { tab.click("Save") }
  expect all_lines(other)
    == first_two_years.replace("10,0", "10,5") + " Ely,2025,20,5 Rye,2025,200,20"
}

test "a place isn't added to a table that has gained or lost its years meanwhile" {
  set_time_limit(120s)
  (mine, theirs) = each((three_years[..], "Ely,9,3"), ("Ely,9,3", three_years[..]))
  tab = open_own_table(mine)
  if mine == three_years { choose_year(tab, "2024") }
  begin(tab, :add_wem)
  save_elsewhere(tab, theirs)
  tab.click("Add")
  expect tab.has_text(css("dialog"), "This table has gained or lost its years since you opened")
  expect not column(tab, 1).has("Wem")
}
