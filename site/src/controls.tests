// These check that someone with only a keyboard can do and find out all that a mouse can.
import test_tabs { BrowserTab, css, wait }
import ./looking { draw_after, open_page, racked_hue }

with test_tabs

fn tab_to(tab: BrowserTab, name: Str) {
  for _ in 0..80 {
    tab.press("tab")
    if tab.count(css(":focus")) == 1 and tab.name_of(css(":focus")) == name { return }
  }

  panic("Tab never reaches {name}")
}

test "the keys can read a ball's wins, and pick it out in the machines" {
  set_time_limit(8m)
  tab = open_page()
  tab.click("Pause")
  tab_to(tab, "Ball 20, from row 4: 0 wins")
  draw_after(tab, 300ms)
  expect tab.texts(css(".chart-panel header small")) == ["Ball 20, from row 4: 0 wins"]
  expect racked_hue(tab, 4, 3) == :pink and racked_hue(tab, 0, 3) == :dark

  tab.press("tab")
  draw_after(tab, 300ms)
  expect racked_hue(tab, 0, 3) == :red
}

test "the keys can show any copy large" {
  set_time_limit(8m)
  tab = open_page()
  tab.click("Pause")
  wait(200ms)
  tab_to(tab, "Machine shown large")
  for step in [("right", 2), ("end", 241), ("left", 240), ("home", 1)] {
    tab.press(step.0)
    wait(200ms)
    expect tab.texts(css(".caption")) == ["Machine {step.1} is loaded"]
  }
}

test "in a short window, the speed buttons never cover the control that has the focus" {
  set_time_limit(8m)
  tab = open_page()
  tab.resize(1366, each(560, 640, 700))
  tab.click(each("Tamper", "Build"))
  footer = tab.bounding_box(css("aside footer"))
  while tab.count(css("aside footer :focus")) == 0 {
    focused = tab.bounding_box(css(":focus"))
    expect tab.count(css("[role=tabpanel]:focus")) == 1 or not focused.overlaps(footer)
    tab.press("tab")
  }
}

test "everything that has a tip for the pointer can take the focus, which shows it too" {
  set_time_limit(8m)
  tab = open_page()
  tab.click("Lopsided")
  tab.click(each("Tamper", "Build"))
  wait(200ms)
  expect tab.count(css("[data-tip]")) > 0
  expect tab.count(css("[data-tip]:not(button, input, [tabindex='0'])")) == 0
}
