import test_tabs { BoundingBox, css, open_tab, role, wait }
import ./looking {
  color_in_large_machine, color_in_window, draw_after, hue_of, open_page, racked_hue,
}

with test_tabs

test "a browser with no GPU is told so" {
  set_time_limit(2m)
  expect open_tab("/").is_visible("This page needs WebGPU.")
}

test "the large machine starts racked, between its tube and its blower" {
  set_time_limit(8m)
  tab = open_page()
  draw_after(tab, 300ms)
  expect racked_hue(tab, 0, 0) == :violet and racked_hue(tab, 4, 0) == :blue
  expect racked_hue(tab, 4, 1) == :green and racked_hue(tab, 2, 2) == :yellow
  expect racked_hue(tab, 0, 3) == :red and racked_hue(tab, 4, 3) == :pink
  expect hue_of(color_in_large_machine(tab, 0.0, -0.5)) == :dark
  expect hue_of(color_in_large_machine(tab, -0.72, -0.72)) == :yellow
  expect hue_of(color_in_large_machine(tab, 0.144, -1.2)) == :blue
  expect hue_of(color_in_large_machine(tab, 0.15, 1.22)) == :yellow
}

test "the balls tumble, and then one sits in the cup while the rest lie still" {
  set_time_limit(8m)
  tab = open_page()
  draw_after(tab, 3s)
  expect hue_of(color_in_large_machine(tab, 0.08, -1.26)) == :dark
  expect List
    .filled_by(
      40,
      k => color_in_large_machine(tab, F64(k % 10) * 0.14 - 0.63, F64(k / 10) * -0.16 - 0.15),
    )
    .any(color => hue_of(color) != :dark)

  draw_after(tab, 6500ms)
  expect hue_of(color_in_large_machine(tab, 0.06, -1.2)) != :dark
  expect hue_of(color_in_large_machine(tab, 0.0, -0.4)) == :dark
}

test "the picture comes back after the GPU is lost" {
  set_time_limit(8m)
  tab = open_page()
  tab.lose_gpu()
  draw_after(tab, 9s)
  expect hue_of(color_in_large_machine(tab, -0.72, -0.72)) == :yellow
}

test "each ball has its own number on a white label" {
  set_time_limit(8m)
  tab = open_page()
  draw_after(tab, 300ms)

  // The middle of ball 1 is on its stroke, and that of ball 11 is between its two.
  expect hue_of(color_in_large_machine(tab, -0.44, 0.765)) == :dark
  expect hue_of(color_in_large_machine(tab, -0.44, 0.325 - 0.008)) == :gray
  expect hue_of(color_in_large_machine(tab, -0.44 + 0.045, 0.765)) == :gray
  expect not looking.has_two_digits(tab, 3, 1) and looking.has_two_digits(tab, 4, 1)
}

test "the small copies are drawn with their balls" {
  set_time_limit(8m)
  tab = open_page()
  draw_after(tab, 300ms)
  seat = looking.seat_of(tab, each(1, 240))
  expect hue_of(looking.color_in_seat(tab, seat, 0.44, 0.105)) == :pink
  expect hue_of(looking.color_in_seat(tab, seat, -0.44, 0.765)) == :violet
  expect hue_of(looking.color_in_seat(tab, seat, 0.0, -0.5)) == :dark
}

test "wisps of air run along the wall once the blower starts" {
  set_time_limit(8m)
  tab = open_page()
  draw_after(tab, 300ms)
  still = looking.blue_along_wall(tab)
  draw_after(tab, 400ms)
  expect looking.blue_along_wall(tab) > still + 60
}

test "the first round's draws fly to the chart, and pile up in their own colors" {
  set_time_limit(8m)
  tab = open_page()
  draw_after(tab, 9s)
  expect not looking.is_anything_in_columns(tab)

  // The first draws are about to land, and haven't been counted yet.
  draw_after(tab, 1800ms)
  expect tab.is_visible("0 draws") and looking.is_anything_in_columns(tab)

  draw_after(tab, 5s)
  wins = looking.wins_by_column(tab)
  expect tab.is_visible("241 draws") and wins.sum() == 241
  expect tab.texts(css(".shares b"))[0] == "{(F64(wins[..5].sum()) / 2.41).to_fixed(0)}%"
  expect looking.hue_in_column(tab, 0, 40.0, offset: -0.25) == :violet
  expect looking.hue_in_column(tab, 19, 40.0, offset: -0.25) == :pink

  most = wins.find(wins.max() else 0) else panic("there are no columns")
  least = wins.find(wins.min() else 0) else panic("there are no columns")
  expect looking.pile_height(tab, most) > looking.pile_height(tab, least) * 1.5

  // The line is at 241 / 20 wins. A pile's top row may be only partly filled.
  pixels_per_win = looking.fair_line_height(tab) / 12.05
  expect (looking.pile_height(tab, most) / pixels_per_win - F64(wins[most])).abs() < 3.0
}

test "the page says there are too few draws until the first look" {
  set_time_limit(8m)
  tab = open_page()
  wait(13s)
  expect tab.texts(css(".verdict h2")) == ["Too few draws"]
  expect tab.count(css(".ladder b")) == 0 and tab.texts(css(".next")) == ["200"]
  expect tab.texts(css(".verdict:not(.biased, .passing) .explanation"))
    == ["The first look comes at 200 draws. Until then, the test says nothing either way."]

  wait(4s)
  expect tab.texts(css(".verdict h2")) == ["No bias found yet"]
  expect tab.count(css(".ladder b")) == 1 and tab.texts(css(".next")) == ["400"]
  expect tab.texts(css(".ladder small"))
    == ["200", "400", "700", "1k", "1.5k", "2k", "3k", "5k", "7k", "10k"]
}

test "a machine that passes all ten looks is told so, and isn't called fair" {
  set_time_limit(8m)
  tab = open_page()
  tab.click("10×")
  wait(40s)
  expect tab.texts(css(".verdict h2")) == ["No bias found yet"]
    and tab.texts(css(".next")) == ["10k"]
  expect tab.has_text(css(".explanation"), "The look at 7,000 draws passed.")

  wait(6s)
  expect tab.texts(css(".verdict.passing h2")) == ["No bias found"]
  expect tab.has_text(css(".explanation"), "All ten looks passed. That isn't proof")
  expect tab.count(css(".ladder b")) == 10 and tab.count(css(".ladder .failed, .next")) == 0
}

test "a look's bar is as tall, beside the limit's line, as its chi-square is beside the limit" {
  set_time_limit(8m)
  tab = open_page()
  tab.click("10×")
  wait(1700ms)
  (bar, limit) = (tab.bounding_box(css(".ladder b")), tab.bounding_box(css(".limit")))
  line_height = bar.y + bar.height - limit.y - limit.height
  figure = tab.texts(css(".ladder b"))[0].to_float() else panic("the bar has no figure")
  expect figure > 10.0 and (bar.height / line_height * 38.582 - figure).abs() < 1.0
}

test "a dialog explains the test" {
  set_time_limit(2m)
  tab = open_tab("/")
  tab.click("How the test works")
  expect tab.has_text(css("dialog"), "only if chi-square is then over 38.582.")
  tab.click("Close")
  expect tab.count(css("dialog")) == 0
}

test "a rushed raffle is reported, and a change starts the count again" {
  set_time_limit(8m)
  tab = open_page()
  tab.type("Mixing time", "10")
  expect tab.texts(css("output"))[0] == "1.0 s"
  wait(11s)
  expect tab.texts(css(".verdict h2")) == ["Bias found at 200 draws"]
  expect tab.count(css(".ladder .failed")) == 1 and tab.count(css(".next")) == 0
  expect tab.has_text(css(".verdict.biased .explanation"), "Chi-square reached ")

  tab.click("Make ball 7 heavy")
  wait(1s)
  expect tab.is_visible("0 draws") and tab.texts(css(".verdict h2")) == ["Too few draws"]
}

test "a heavy ball has a black label" {
  set_time_limit(8m)
  tab = open_page()
  tab.click("Pause")
  expect tab.is_disabled("Extra weight")
  tab.click("Make ball 1 heavy")
  tab.type("Extra weight", "55")
  draw_after(tab, 5s)
  expect tab.texts(css("output"))[1] == "+55%"
  expect hue_of(color_in_large_machine(tab, -0.44 + 0.045, 0.765)) == :dark
  expect hue_of(color_in_large_machine(tab, -0.22 + 0.045, 0.765)) == :gray
}

test "speed changes how soon the draws come, and doesn't restart the count" {
  set_time_limit(8m)
  tab = open_page()
  tab.click("10×")
  wait(1700ms)
  tab.click("Pause")
  wait(5s)
  expect tab.is_visible("241 draws")

  tab.click("Run again")
  expect tab.is_visible("0 draws")
}

test "the tube and the blower go where they're dragged, and the machines wait meanwhile" {
  set_time_limit(8m)
  tab = open_page()
  wait(200ms)
  looking.drag_in_large_machine(tab, (0.0, -1.26), (1.26, 0.0))
  tab.pointer_up()
  looking.drag_in_large_machine(tab, (0.0, 1.22), (-0.73, 0.98))
  draw_after(tab, 5s)
  expect hue_of(color_in_large_machine(tab, 1.2, 0.144)) == :blue
  expect hue_of(color_in_large_machine(tab, 0.144, -1.2)) == :dark
  expect hue_of(color_in_large_machine(tab, -0.73 + 0.15, 0.98)) == :yellow
  expect hue_of(color_in_large_machine(tab, 0.15, 1.22)) == :dark
  expect racked_hue(tab, 0, 3) == :red and racked_hue(tab, 4, 3) == :pink
}

test "a cone joins the aim's handle to the blower, wherever it's aimed" {
  set_time_limit(8m)
  tab = open_page()
  tab.click(each("Well mixed", "Lopsided"))
  wait(200ms)
  for _ in 0..12 {
    (cone, aim) = (tab.bounding_box(css(".aim-cone")), tab.bounding_box(css(".handle.aim")))
    dot = BoundingBox { x: aim.x + 13.0, y: aim.y + 13.0, width: 2.0, height: 2.0 }
    expect cone.overlaps(dot) and cone.overlaps(tab.bounding_box("Move the blower"))
    expect max(cone.width, cone.height) < 140.0
    tab.press_in(css(".handle.aim"), "right")
  }
}

test "a baffle can be added, moved by the keys and removed" {
  set_time_limit(8m)
  tab = open_page()
  tab.click("Pause")
  tab.click("Build")
  tab.click("Add a baffle")
  draw_after(tab, 300ms)
  expect hue_of(color_in_large_machine(tab, -0.525, -0.265)) == :gray

  for _ in 0..3 { tab.press_in(role(:button, "Move baffle 1"), "up") }
  draw_after(tab, 300ms)
  expect hue_of(color_in_large_machine(tab, -0.525, -0.265)) == :dark
  expect hue_of(color_in_large_machine(tab, -0.525, -0.445)) == :gray

  tab.click("Remove one")
  expect tab.is_disabled("Remove one") and tab.count(css(".handle")) == 3
}

test "a baffle across the tube means no draws, and the page says why" {
  set_time_limit(8m)
  tab = open_page()
  tab.type("Mixing time", "0")
  tab.click("Build")
  tab.click("Add a baffle")
  wait(200ms)
  looking.drag_in_large_machine(tab, (-0.35, -0.38), (0.45, -0.85))
  tab.pointer_up()
  looking.drag_in_large_machine(tab, (-0.7, -0.15), (-0.45, -0.85))
  tab.pointer_up()
  draw_after(tab, 300ms)
  expect hue_of(color_in_large_machine(tab, 0.0, -1.03)) == :yellow

  // The brass gate has opened.
  draw_after(tab, 1700ms)
  expect hue_of(color_in_large_machine(tab, 0.0, -1.03)) != :yellow

  wait(6s)
  expect tab.is_visible("No ball found the tube in 241 of 241 runs.")
  expect tab.is_visible("0 draws") and tab.is_visible("Too few draws")
}

test "the machines don't wait for ever if a baffle is removed while it's held" {
  set_time_limit(8m)
  tab = open_page()
  tab.click("Build")
  tab.click("Add a baffle")
  tab.click("10×")
  wait(200ms)
  looking.drag_in_large_machine(tab, (-0.35, -0.38), (-0.3, -0.5))
  tab.press_in("Remove one", "enter")
  wait(2s)
  expect tab.is_visible("No bias found yet")
}

test "dragging a ball in the rack changes where it begins" {
  set_time_limit(2m)
  tab = open_tab("/")
  tab.click("Build")
  expect tab.texts(css(".rack b"))[..6] == ["16", "17", "18", "19", "20", "11"]

  tab.drag(css(".rack li", text: "1"), css(".rack li", text: "16"))
  expect tab.texts(css(".rack b")).find("1") is some(0..=1)
  expect tab.name_of(css("#chart > :first-child")) == "Ball 1, from row 4: 0 wins"

  tab.click("In order")
  expect tab.name_of(css("#chart > :first-child")) == "Ball 1, from row 1: 0 wins"
}

test "the balls to make heavier are laid out as in the rack, however it's loaded" {
  set_time_limit(2m)
  tab = open_tab("/")
  expect tab.texts(css(".balls b"))[..6] == ["16", "17", "18", "19", "20", "11"]

  tab.click("Build")
  tab.click("Shuffle")
  racked = tab.texts(css(".rack b"))
  tab.click("Tamper")
  expect tab.texts(css(".balls b")) == racked

  tab.click(css(".balls > :first-child"))
  expect tab.texts(css(".heavy")) == [racked[0]]
}

test "the chart colors each number by where it began, and can be put in that order" {
  set_time_limit(8m)
  tab = open_page()
  tab.click("Build")
  tab.click("Reverse")
  draw_after(tab, 300ms)
  expect looking.hue_in_column(tab, 0, 14.0, offset: -0.35) == :pink
  expect looking.hue_in_column(tab, 19, 14.0, offset: -0.35) == :violet

  tab.click("By start")
  draw_after(tab, 300ms)
  expect looking.hue_in_column(tab, 0, 14.0, offset: -0.35) == :violet
  expect tab.name_of(css("#chart > :first-child")) == "Ball 20, from row 1: 0 wins"
}

test "the rows' shares follow the loading order, and each column has its own ball's wins" {
  set_time_limit(8m)
  tab = open_page()
  expect tab.texts(css(".shares b")) == ["–", "–", "–", "–"]
  tab.click("Rushed")
  tab.click("Build")
  tab.click("Reverse")
  tab.click("10×")
  wait(1300ms)
  tab.click("Pause")
  wins = looking.wins_by_column(tab)
  expect wins.sum() == 241

  // Balls 16 to 20 are now in the bottom row.
  shares = [15, 10, 5, 0].map(first => (F64(wins[first..first + 5].sum()) / 2.41).to_fixed(0))
  expect shares != shares.reversed()
  expect tab.texts(css(".shares li")) == [
    "Bottom row {shares[0]}%",
    "Second {shares[1]}%",
    "Third {shares[2]}%",
    "Top row {shares[3]}%",
  ]

  tab.click("By start")
  expect looking.wins_by_column(tab) == wins.reversed()
}

test "clicking a copy shows it large, and its caption names the ball that's counted" {
  set_time_limit(8m)
  tab = open_page()
  tab.type("Mixing time", "0")
  wait(300ms)
  expect tab.texts(css(".caption")) == ["Machine 1 is loaded"]

  // With no mixing, the ball at the top of the jet wins, and the last machine has yet to start.
  draw_after(tab, 2900ms)
  expect tab.texts(css(".caption")) == ["Machine 1 drew ball 18"]
  expect hue_of(color_in_large_machine(tab, 0.0, -1.26 + 0.08)) is :red | :pink

  seat = looking.seat_of(tab, 240)
  tab.point_at(css("main"), F64(seat.center.x), F64(seat.center.y))
  tab.pointer_down()
  tab.pointer_up()
  draw_after(tab, 200ms)
  expect tab.texts(css(".caption")) == ["Machine 241 is loaded"]
  expect racked_hue(tab, 0, 3) == :red
  expect hue_of(looking.color_in_seat(tab, seat, 0.0, -1.26)) != :dark

  wait(2s)
  expect looking.wins_by_column(tab)[17] > 0
}

test "pointing at a column picks out its ball in the machines" {
  set_time_limit(8m)
  tab = open_page()
  tab.click("Pause")
  tab.hover(css("#chart > :last-child"))
  draw_after(tab, 300ms)
  expect racked_hue(tab, 4, 3) == :pink and racked_hue(tab, 0, 3) == :dark

  tab.hover("Pause")
  draw_after(tab, 300ms)
  expect racked_hue(tab, 0, 3) == :red
}

test "a line of light round the globe shows how much of the mixing is done" {
  set_time_limit(8m)
  tab = open_page()
  draw_after(tab, 4500ms)
  expect hue_of(color_in_large_machine(tab, 1.085, 0.0)) == :blue
  expect hue_of(color_in_large_machine(tab, 0.651, -0.868)) == :dark
}

test "the notebook lists each experiment that had a look, with the setup that it ran on" {
  set_time_limit(8m)
  tab = open_page()
  tab.click("Notebook")
  expect tab.has_text(css("dialog"), "written down here once it has 200 draws")
  tab.click("Close")

  tab.click("10×")
  wait(1700ms)
  tab.click("Lopsided")
  wait(500ms)
  tab.click("Rushed")
  tab.click("Make ball 9 heavy")
  tab.click("Make ball 2 heavy")
  wait(1200ms)
  tab.click("Notebook")
  expect tab.texts(css("dialog tbody tr")) == [
    "2 2.0 s 2, 9 (+30%) standard 241 Bias found at 200 draws",
    "1 6.0 s None standard 241 No bias found yet",
  ]
}

test "in a short window, every control can be seen without scrolling" {
  set_time_limit(8m)
  tab = open_page()
  for height in [600, 660, 741] {
    tab.resize(1024, height)
    for job in ["Tamper", "Build"] {
      tab.click(job)
      footer = tab.bounding_box(css("aside footer"))
      expect tab.bounding_box(css("h1")).y > 0.0
      for box in tab.bounding_boxes(css(".jobs :is(button, input)")) {
        expect box.y + box.height <= footer.y and box.width >= 24.0
      }
    }
  }
}

test "on a phone the page doesn't spill sideways, and the machines are still drawn" {
  set_time_limit(8m)
  tab = open_page()
  tab.resize(390, 800)
  draw_after(tab, 300ms)
  expect not tab.overflows_horizontally(css("html"))
  expect hue_of(looking.color_in_seat(tab, looking.seat_of(tab, 0), 0.52, 0.105)) == :pink
  expect tab.bounding_box(css("#chart")).width > 340.0
}

test "the picture comes back even if the GPU was replaced while the tab was hidden" {
  set_time_limit(8m)
  tab = open_page()
  tab.click("Pause")
  wait(300ms)
  tab.hide()
  tab.lose_gpu()
  wait(9s)
  tab.show()
  draw_after(tab, 300ms)
  expect racked_hue(tab, 0, 0) == :violet
}

test "pressing things at random never breaks the page" {
  set_time_limit(8m)
  open_page().run_random_steps(40)
}

test "a draw falls into its own number's column" {
  set_time_limit(8m)
  tab = open_page()

  // With no mixing, ball 18 nearly always wins.
  tab.type("Mixing time", "0")
  draw_after(tab, 4800ms)
  expect tab.is_visible("0 draws")
  expect looking.is_anything_in_column(tab, 17) and not looking.is_anything_in_column(tab, 2)
}

test "the air is shown while a part is held, though the balls stay racked" {
  set_time_limit(8m)
  tab = open_page()
  draw_after(tab, 300ms)
  still = looking.blue_along_wall(tab)
  looking.drag_in_large_machine(tab, (0.0, 0.45), (0.02, 0.45))
  draw_after(tab, 2s)
  expect looking.blue_along_wall(tab) > still + 60
  expect tab.texts(css(".caption")) == ["Machine 1 is loaded"]
}

test "the wins that are shown for the column under the pointer keep up with the draws" {
  set_time_limit(8m)
  tab = open_page()
  tab.click("10×")
  tab.hover(css("#chart > :first-child"))
  wait(1700ms)
  wins = looking.wins_by_column(tab)[0]
  expect wins > 1 and tab.has_text(css("body"), "Ball 1, from row 1: {wins} wins")
}

test "by pointer or by keys, the only wins on the screen are the column's own, as they are now" {
  set_time_limit(8m)
  tab = open_page()
  tab.click("Rushed")
  tab.click("10×")
  column = css("#chart > :nth-child(12)")
  if each(true, false) { tab.hover(column) } else { tab.focus(column) }
  for _ in 0..6 {
    wait(400ms)
    shown = tab.texts(css("body"))[0]
    expect shown.contains(tab.name_of(column)) and shown.split_text(", from row").list().size == 2
  }
}
