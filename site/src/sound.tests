import test_tabs { wait }
import ./helpers { open_page }

test "sound is off until it's asked for, and carries on through a change of train" with test_tabs {
  tab = open_page()
  expect tab.attribute("Sound", "aria-pressed") == "false"
  tab.click("Sound")
  tab.click("Starting freight")
  wait(1s)
  tab.type("Wagons", "2")
  tab.click("Nudge left")
  wait(500ms)
  expect tab.attribute("Sound", "aria-pressed") == "true"
}
