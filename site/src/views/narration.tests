import test_tabs
import ../helpers { headline, open_own_table }

with test_tabs

test "of four winners that tie, one is named and the others are counted" {
  tab = open_own_table("Ash,2,1\nEly,4,2\nHay,6,3\nRye,8,4\nWye,80,10")
  expect headline(tab) == "Ash and 3 others come equal first. Suspicious?"
  tab.click("Funnel")
  expect headline(tab) == "Ash and 3 others may just be lucky."
}
