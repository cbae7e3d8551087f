import test_tabs { css }
import ../testing/page { open_project, saved_project }
import ../testing/pointer { start_drag }
import ../testing/projects { pinned_span, simple_span }

with test_tabs

test "an area is blocked by dragging, in one lane or in all" {
  tab = open_project(simple_span())
  tab.click("Block off an area")
  start_drag(tab, (12.0, 1), (7.5, 1))
  tab.pointer_up()
  expect tab.attribute("Block off an area", "aria-pressed") == "false"
  tab.click("Block off an area")
  start_drag(tab, (17.0, 0), (22.0, 1))
  tab.pointer_up()
  expect saved_project(tab).blocks
    == [Block { id: 1, from: 7.5, to: 12, lane: 1 }, Block { id: 2, from: 17, to: 20 }]
  expect tab.count(css(".block")) == 2
}

test "a click with no drag blocks nothing, and doesn't pin the truck under it" {
  tab = open_project(pinned_span())
  tab.click("Block off an area")
  start_drag(tab, (7.75, 0), (7.75, 0))
  tab.pointer_up()
  expect saved_project(tab) == pinned_span()
}
