import test_tabs { BrowserTab, css, open_tab }
import ../model/fixtures { pin }
import ../model/pinning
import ../testing/page { enter, finish_search, open_project, saved_project }
import ../testing/projects { pinned_span, simple_span }

with test_tabs

test "an example replaces the project, until it's undone" {
  tab = open_project(pinned_span())
  tab.click("Examples")
  tab.click("Single-span creek bridge")
  tab.click("Go on without saving")
  finish_search(tab)
  expect tab.texts(css(".target .name")) == ["Midspan", "Quarter point"]
  tab.click("Undo")
  expect saved_project(tab) == pinned_span()
}

test "a blank project says what to add, until there's a plan" {
  tab = open_project(simple_span())
  tab.click("Examples")
  tab.click("Blank project")
  tab.click("Go on without saving")
  finish_search(tab)
  expect tab.is_visible("No plan yet") and tab.is_visible("Add your weighed trucks, under Trucks.")
  tab.click("Trucks")
  for _ in 0..2 { tab.click("Add a truck") }

  finish_search(tab)
  expect tab.is_visible("Give a section a target, under Targets.")
  tab.click("Targets")
  tab.click("Add a section")
  finish_search(tab)
  expect tab.texts(css(".percent")) == ["100%"]
}

test "a saved file opens as the same project" {
  tab = open_project(pinned_span())
  tab.click("Save")
  enter(tab, "Length of span 1", "30")
  tab.add_file("mine.json", "application/json", tab.downloads()[0].body)
  tab.type(css("input[type=file]"), "mine.json")
  tab.click("Go on without saving")
  expect saved_project(tab) == pinned_span()
}

test "a file that isn't a sound project is refused" {
  sound = json.encode(pinned_span())
  text = each("hello", sound.replace(`"length":20.00`, `"length":0`), sound.replace(`"T2"`, `"T1"`))
  tab = open_project(simple_span())
  tab.add_file("bad.json", "application/json", text.bytes)
  tab.type(css("input[type=file]"), "bad.json")
  expect tab.has_text(css(".toast"), "That isn't a project that was saved here")
  expect saved_project(tab) == simple_span() and tab.count(css("dialog")) == 0
}

fn choose_example(tab: BrowserTab, example: Example) {
  tab.click("Examples")
  tab.click(example.label)
}

test "looking at an example doesn't lose my project" {
  set_time_limit(2m)
  tab = open_tab("/")
  enter(tab, "Project name", "Mill Lane")
  mine = saved_project(tab)
  choose_example(tab, :blank)
  expect saved_project(tab).name == "Mill Lane"
  expect tab.texts(css("dialog h2")) == ["Replace Mill Lane?"]
  tab.click("Cancel")
  tab.reload()
  expect tab.value("Project name") == "Mill Lane" and saved_project(tab) == mine

  choose_example(tab, :blank)
  tab.click("Save and go on")
  expect tab.downloads().map(file => json.decode<Project>(file.text())) == [mine]
  expect tab.value("Project name") == "New load test"

  choose_example(tab, :creek)
  expect tab.count(css("dialog")) == 0 and saved_project(tab) == Example.creek.project()
}

fn choose_file(tab: BrowserTab, project: Project) {
  tab.add_file("other.json", "application/json", json.encode(project).bytes)
  tab.type(css("input[type=file]"), "other.json")
}

type Way = example | file

// Returns the project that was asked for.
fn ask_for_another(tab: BrowserTab, way: Way) -> Project {
  match way {
    :example => {
      choose_example(tab, :blank)
      Example.blank.project()
    }
    :file => {
      choose_file(tab, simple_span())
      simple_span()
    }
  }
}

type Part = name | span | truck | section | block | pin | rule | seed

// The blank example, with the least work of some kind put into it.
fn with_work_in(part: Part) -> Project {
  var mine = Example.blank.project()
  match part {
    :name => mine.name = "Mine"
    :span => mine.spans[0].hogging_limit += 1
    :truck => editing.add_truck(edit mine)
    :section => editing.add_section(edit mine)
    :block => editing.add_block(edit mine, 0, 200, none)
    :pin => pinning.set(edit mine, pin(1, 5))
    :rule => mine.gap = 1.01
    :seed => mine.seed += 1
  }

  mine
}

test "whatever I've changed, neither Examples nor Open replaces it until I answer" {
  set_time_limit(2m)
  mine = with_work_in(each(Part.all))
  tab = open_project(mine)
  _ = ask_for_another(tab, each(Way.all))
  expect saved_project(tab) == mine
  expect tab.texts(css("dialog h2")) == ["Replace {mine.name}?"]
  tab.reload()
  expect saved_project(tab) == mine and tab.count(css("dialog")) == 0
}

test "going on saves a file only if I say so, and Undo still brings my project back" {
  mine = with_work_in(:name)
  (answer, files) = each(("Save and go on", 1), ("Go on without saving", 0))
  tab = open_project(mine)
  next = ask_for_another(tab, each(Way.all))
  tab.click(answer)
  expect saved_project(tab) == next and tab.count(css("dialog")) == 0
  expect tab.downloads().map(file => json.decode<Project>(file.text())) == List.filled(files, mine)
  tab.click("Undo")
  expect saved_project(tab) == mine
}

test "cancelling changes nothing, and I can ask for the same project again" {
  (mine, way) = (with_work_in(:name), each(Way.all))
  tab = open_project(mine)
  _ = ask_for_another(tab, way)
  if each(false, true) { tab.press("escape") } else { tab.click("Cancel") }
  expect saved_project(tab) == mine and tab.count(css("dialog")) == 0
  expect tab.downloads().is_empty() and tab.is_disabled("Undo")
  next = ask_for_another(tab, way)
  tab.click("Go on without saving")
  expect saved_project(tab) == next
}

test "Undo's keys don't change my project behind the question" {
  tab = open_project(Example.blank.project())
  enter(tab, "Project name", "Mine")
  _ = ask_for_another(tab, :file)
  tab.press("control+z")
  expect saved_project(tab).name == "Mine"
}

test "if another tab changes my project meanwhile, the question and the file have its change" {
  tab = open_project(with_work_in(:name))
  _ = ask_for_another(tab, :example)
  other = open_tab("/")
  enter(other, "Project name", "Newer")
  expect tab.texts(css("dialog h2")) == ["Replace Newer?"]
  tab.click("Save and go on")
  expect json.decode<Project>(tab.downloads()[0].text()).name == "Newer"
}

test "there's no question for an unchanged example" {
  set_time_limit(2m)
  tab = open_project(each(Example.all).project())
  next = ask_for_another(tab, each(Way.all))
  expect saved_project(tab) == next and tab.count(css("dialog")) == 0
}

test "nor for a file that has the project on show" {
  tab = open_project(pinned_span())
  choose_file(tab, pinned_span())
  expect tab.count(css("dialog")) == 0 and tab.is_disabled("Undo")
}
