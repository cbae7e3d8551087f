// Moving and pinning a truck by the keys.
import test_tabs { css }
import ../model/fixtures { pin }
import ../model/marks { Marks }
import ../testing/page { finish_search, open_project, saved_project }
import ../testing/pointer { start_drag }
import ../testing/projects { on_metre_marks, pinned_span }

with test_tabs

test "the arrow keys move a truck, however fast they're pressed" {
  tab = open_project(pinned_span())
  tab.focus(css(".truck[aria-label^=T1]"))
  for key in ["right", "right", "shift+right", "left", "down", "down"] { tab.press(key) }

  expect saved_project(tab).pins[2] == pin(1, 15.25, lane: 1)
}

test "with marks, an arrow key moves a truck by one or four, and a drag ends on one" {
  tab = open_project(on_metre_marks(10))
  tab.press_in(css(".truck"), "right")
  expect saved_project(tab).pins == [pin(1, 11)]
  tab.press_in(css(".truck"), "shift+left")
  expect saved_project(tab).pins == [pin(1, 7)]
  finish_search(tab)
  start_drag(tab, (6.75, 0), (9.05, 0))
  expect tab.texts(css(".moment")) == ["Trying T1 at 9.00 m: not checked yet"]
  tab.pointer_up()
  expect saved_project(tab).pins == [pin(1, 9)]
}

test "an arrow key moves a truck from its mark, and not from its pin" {
  (marks, moved) =
    each((Marks.every_25_cm, 1000), (Marks.every_50_cm, 1000), (Marks.every_metre, 1100))
  tab = open_project(Project { ..on_metre_marks(9.7), marks })
  tab.press_in(css(".truck"), "right")
  expect saved_project(tab).pins.map(each => each.front.units) == [moved]
}

test "a truck that's still driving on can't be pinned" {
  tab = open_project(pinned_span())
  tab.type("Sampled position", "10")
  tab.press_in(css(".truck"), "right")
  expect saved_project(tab) == pinned_span()
}
