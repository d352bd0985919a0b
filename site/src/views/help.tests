import test_tabs { css, role }
import ../helpers { lure, open_game }

with test_tabs

test "the welcome shows until the first rainbow has shone" {
  tab = open_game()
  expect tab.is_visible("Drag your rainbow")
  lure(tab, 722.0, 210.0, "A shower")
  tab.click("Carry on")
  expect not tab.is_visible("Drag your rainbow")
}

test "the rules can be opened and closed" {
  tab = open_game()
  tab.click("How it works")
  expect tab.has_text(role(:dialog), "After 2 days at the right duty")
  expect tab.has_text(role(:dialog), "“Two more days” makes a shower a soak")
  expect tab.has_text(role(:dialog), "look only one rainbow ahead")
  expect tab.has_text(role(:dialog), "following them may cost the tale")
  tab.click("Close")
  expect tab.count(role(:dialog)) == 0
}

test "Quill hands the fiddle back, since he hasn't found his talent, and the help says as much" {
  tab = open_game()
  lure(tab, 40.0, 170.0, "A shower")
  tab.click("Carry on")
  lure(tab, 550.0, 430.0, "A shower")
  expect tab.texts(css(".reunion strong")).has("Tadhg wants it back, and Quill gives way")
  tab.click("How it works")
  for rule in [
    "A seeker wants back a duty that they're keen on or have found their talent in.",
    "a stand-in keeps one that they've found their talent in, or are keen on and have had for 3 days.",
  ] {
    expect tab.has_text(role(:dialog), rule)
  }
}
