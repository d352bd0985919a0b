import test_tabs { role }
import ../helpers { lure, open_game }

with test_tabs

test "the welcome shows until the first rainbow has shone" {
  tab = open_game()
  expect tab.is_visible("Drag your rainbow")
  lure(tab, 722.0, 210.0, "A shower")
  tab.click("Carry on")
  expect not tab.is_visible("Drag your rainbow")
}

test "the rules can be opened and closed" {
  tab = open_game()
  tab.click("How it works")
  expect tab.has_text(role(:dialog), "After 2 days at the right duty")
  expect tab.has_text(role(:dialog), "“Two more days” makes a shower a soak")
  expect tab.has_text(role(:dialog), "look only one rainbow ahead")
  expect tab.has_text(role(:dialog), "following them may cost the tale")
  tab.click("Close")
  expect tab.count(role(:dialog)) == 0
}
