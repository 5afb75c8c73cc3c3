import test_tabs { css }
import ../classroom

with test_tabs

test "the chosen cure goes on each patient's head, once it's awarded" {
  tab = classroom.open()
  tab.click("Hook the worst 2")
  tab.click("On to the cure")
  expect tab.is_focused("Award the Lucky Sock")
  tab.click("Duck")
  expect tab.count(css(".theater .prop")) == 0
  tab.click("Award the Stern Duck")
  expect tab.count(css(".theater .prop")) == 2 and tab.count(css(".on-stage .prop-duck")) == 2
}
