// These open the page, and plan and run studies.
import test_tabs { BrowserTab, becomes_true, css, open_tab, wait }
import ./lab { KnownSeed }
import ./looking { open_page }
import ./seeds { Seeds }

with test_tabs

fn add_lessons(tab: BrowserTab, lessons: [Str]) {
  tab.click("Study")
  for lesson in lessons {
    tab.click(lesson)
    tab.click("Add this machine")
  }
}

test "a plan has up to four different machines, which are lettered from A" {
  set_time_limit(4m)
  tab = open_tab("/")
  add_lessons(tab, ["Rushed"])
  expect not tab.has_text(css("aside"), "already")
  add_lessons(tab, ["Rushed"])
  expect tab.texts(css(".plan li")) == ["A 2.0 s · none heavy · standard"]
  expect tab.is_visible("This machine is already in the plan, as A.")

  add_lessons(tab, ["Three heavy", "Baffled", "Lopsided", "Well mixed"])
  expect tab.count(css(".plan li")) == 4 and tab.is_visible("A plan holds at most 4 machines.")
  expect tab.texts(css(".plan li"))[1] == "B 6.0 s · heavy 4, 11, 17 (+30%) · standard"

  tab.click("Remove B")
  expect not tab.is_visible("A plan holds at most 4 machines.")
  expect tab.texts(css(".plan li")) == [
    "A 2.0 s · none heavy · standard",
    "B 5.0 s · none heavy · 2 baffles",
    "C 6.0 s · none heavy · blower moved, tube moved, 1 baffle",
  ]
}

test "each change to the plan outlasts a reload" {
  set_time_limit(4m)
  tab = open_tab("/")
  add_lessons(tab, ["Lopsided"])
  tab.click("Rushed")
  shown = css(".plan li, .launch [aria-pressed=true]")
  for button in ["Add this machine", "20 repeats", "Remove A"] {
    before = tab.texts(shown)
    tab.click(button)
    changed = tab.texts(shown)
    tab.reload()
    tab.click("Study")
    expect changed != before and tab.texts(shown) == changed
  }
}

test "work that was saved before there were studies still opens" {
  set_time_limit(4m)
  tab = test_tabs.open_blank_tab()
  entry = `{"number":1,"mixing":"2.0 s","heavy":"None","build":"standard","draws":241,`
    + `"caught_at":200,"verdict":"Bias found at 200 draws"}`
  tab.store(:session, "work", `{"setup":{"mixing_tenths":42},"entries":[` + entry + "]}")
  tab.visit("/")
  expect tab.texts(css("output"))[0] == "4.2 s"
  tab.click("Notebook")
  expect tab.texts(css("dialog tbody tr")) == ["1 2.0 s None standard 241 Bias found at 200 draws"]
}

fn progress(tab: BrowserTab) -> Text { tab.texts(css("#results [role=status]"))[0] }

fn wait_for(tab: BrowserTab, words: Str) {
  for _ in 0..600 {
    if progress(tab) == words { return }
    wait(200ms)
  }

  panic("the page never said {words}")
}

// The notebook's lines, oldest first.
fn notebook_lines(tab: BrowserTab) -> List<Text> {
  tab.click("Notebook")
  lines = tab.texts(css("dialog tbody tr")).reversed()
  tab.click("Close")
  lines
}

fn rushed_lines(mark: Str) -> List<Text> {
  List.filled_by(
    5,
    at => "{at + 1} 2.0 s None standard {mark}, repeat {at + 1} 200 Bias found at 200 draws",
  )
}

test "the rushed machine is caught at exactly 200 draws in each of five repeats, at any speed" {
  set_time_limit(8m)
  tab = open_page()
  tab.click("Study")
  expect tab.is_disabled("Start")
  add_lessons(tab, ["Rushed"])
  tab.click(each("1×", "10×"))
  tab.click("Start")
  expect progress(tab) == "Running A, repeat 1 of 5"

  wait_for(tab, "Completed all 5 repeats")
  expect notebook_lines(tab) == rushed_lines("Study 1, A")
}

test "a stop or a reload ends a study for good, and keeps its finished repeats"
    with Seeds = KnownSeed {} {
  set_time_limit(8m)
  tab = open_page()
  add_lessons(tab, ["Rushed"])

  // With this seed, B isn't caught until 1,500 draws.
  tab.click("Three heavy")
  tab.click("Tamper")
  tab.type("Extra weight", "24")
  tab.click("Study")
  tab.click("Add this machine")
  tab.click("10×")
  tab.click("Start")
  for turn in ["B, repeat 1", "A, repeat 2", "B, repeat 2"] { wait_for(tab, "Running {turn} of 5") }
  expect becomes_true(10s, () => tab.count(css(".ladder b")) == 2)
  expect progress(tab) == "Running B, repeat 2 of 5"

  draws = tab.texts(css(".chart-panel h2"))[0].replace(" draws", "")
  if each(false, true) { reload(tab) } else { tab.click("Stop") }
  expect progress(tab) == "Stopped after 3 of 10 repeats"
  lines = notebook_lines(tab)
  expect lines.size == 4 and lines[1].contains("Study 1, B, repeat 1 ")
  expect lines[3].ends_with("Study 1, B, repeat 2 {draws} No bias found yet")

  // The next experiment is an ordinary one, which the study takes no notice of.
  tab.click("Rushed")
  tab.click("10×")
  wait(1300ms)
  expect notebook_lines(tab) == lines + ["5 2.0 s None standard 241 Bias found at 200 draws"]
  expect progress(tab) == "Stopped after 3 of 10 repeats"
}

fn reload(tab: BrowserTab) {
  tab.reload()
  tab.set_gpu_drawing(false)
}
