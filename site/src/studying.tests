// These open the page, and plan and run studies.
import test_tabs { BrowserTab, css, open_tab }

with test_tabs

fn add_lessons(tab: BrowserTab, lessons: [Str]) {
  tab.click("Study")
  for lesson in lessons {
    tab.click(lesson)
    tab.click("Add this machine")
  }
}

test "a plan has up to four different machines, which are lettered from A" {
  set_time_limit(4m)
  tab = open_tab("/")
  add_lessons(tab, ["Rushed"])
  expect not tab.has_text(css("aside"), "already")
  add_lessons(tab, ["Rushed"])
  expect tab.texts(css(".plan li")) == ["A 2.0 s · none heavy · standard"]
  expect tab.is_visible("This machine is already in the plan, as A.")

  add_lessons(tab, ["Three heavy", "Baffled", "Lopsided", "Well mixed"])
  expect tab.count(css(".plan li")) == 4 and tab.is_visible("A plan holds at most 4 machines.")
  expect tab.texts(css(".plan li"))[1] == "B 6.0 s · heavy 4, 11, 17 (+30%) · standard"

  tab.click("Remove B")
  expect not tab.is_visible("A plan holds at most 4 machines.")
  expect tab.texts(css(".plan li")) == [
    "A 2.0 s · none heavy · standard",
    "B 5.0 s · none heavy · 2 baffles",
    "C 6.0 s · none heavy · blower moved, tube moved, 1 baffle",
  ]
}

test "each change to the plan outlasts a reload" {
  set_time_limit(4m)
  tab = open_tab("/")
  add_lessons(tab, ["Lopsided"])
  tab.click("Rushed")
  shown = css(".plan li, .launch [aria-pressed=true]")
  for button in ["Add this machine", "20 repeats", "Remove A"] {
    before = tab.texts(shown)
    tab.click(button)
    changed = tab.texts(shown)
    tab.reload()
    tab.click("Study")
    expect changed != before and tab.texts(shown) == changed
  }
}

test "work that was saved before there were studies still opens" {
  set_time_limit(4m)
  tab = test_tabs.open_blank_tab()
  entry = `{"number":1,"mixing":"2.0 s","heavy":"None","build":"standard","draws":241,`
    + `"caught_at":200,"verdict":"Bias found at 200 draws"}`
  tab.store(:session, "work", `{"setup":{"mixing_tenths":42},"entries":[` + entry + "]}")
  tab.visit("/")
  expect tab.texts(css("output"))[0] == "4.2 s"
  tab.click("Notebook")
  expect tab.texts(css("dialog tbody tr")) == ["1 2.0 s None standard 241 Bias found at 200 draws"]
}
