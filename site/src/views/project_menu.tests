import test_tabs { BrowserTab, css, open_tab }
import ../pages { enter, finish_search, open_project, pinned_span, saved_project, simple_span }

with test_tabs

test "an example replaces the project, until it's undone" {
  tab = open_project(pinned_span())
  tab.click("Examples")
  tab.click("Single-span creek bridge")
  finish_search(tab)
  expect tab.texts(css(".target .name")) == ["Midspan", "Quarter point"]
  tab.click("Undo")
  expect saved_project(tab) == pinned_span()
}

test "a blank project says what to add, until there's a plan" {
  tab = open_project(simple_span())
  tab.click("Examples")
  tab.click("Blank project")
  finish_search(tab)
  expect tab.is_visible("No plan yet") and tab.is_visible("Add your weighed trucks, under Trucks.")
  tab.click("Trucks")
  for _ in 0..2 { tab.click("Add a truck") }

  finish_search(tab)
  expect tab.is_visible("Give a section a target, under Targets.")
  tab.click("Targets")
  tab.click("Add a section")
  finish_search(tab)
  expect tab.texts(css(".percent")) == ["100%"]
}

test "a saved file opens as the same project" {
  tab = open_project(pinned_span())
  tab.click("Save")
  enter(tab, "Length of span 1", "30")
  tab.add_file("mine.json", "application/json", tab.downloads()[0].body)
  tab.type(css("input[type=file]"), "mine.json")
  expect saved_project(tab) == pinned_span()
}

test "a file that isn't a sound project is refused" {
  sound = json.encode(pinned_span())
  text = each("hello", sound.replace(`"length":20.00`, `"length":0`), sound.replace(`"T2"`, `"T1"`))
  tab = open_project(simple_span())
  tab.add_file("bad.json", "application/json", text.bytes)
  tab.type(css("input[type=file]"), "bad.json")
  expect tab.has_text(css(".toast"), "That isn't a project that was saved here")
  expect saved_project(tab) == simple_span()
}

test "a click on the last bridge's plan pins nothing on the one that has been opened" {
  tab = open_project(simple_span())
  tab.click("Examples")
  tab.click("Three-span river bridge")
  expect tab.is_visible("Searching…")
  tab.click("Pin T1")
  expect saved_project(tab) == Example.viaduct.project()
}

fn choose_example(tab: BrowserTab, example: Example) {
  tab.click("Examples")
  tab.click(example.label)
}

test "looking at an example doesn't lose my project" {
  set_time_limit(2m)
  tab = open_tab("/")
  enter(tab, "Project name", "Mill Lane")
  mine = saved_project(tab)
  choose_example(tab, :blank)
  expect saved_project(tab).name == "Mill Lane"
  expect tab.texts(css("dialog h2")) == ["Replace Mill Lane?"]
  tab.click("Cancel")
  tab.reload()
  expect tab.value("Project name") == "Mill Lane" and saved_project(tab) == mine

  choose_example(tab, :blank)
  tab.click("Save and go on")
  expect tab.downloads().map(file => json.decode<Project>(file.text())) == [mine]
  expect tab.value("Project name") == "New load test"

  choose_example(tab, :creek)
  expect tab.count(css("dialog")) == 0 and saved_project(tab) == Example.creek.project()
}
