// These open the page, and read the words and arrows that name balls.
import test_tabs { BrowserTab, becomes_true, css, wait }
import ./lab { KnownSeed }
import ./looking { open_page }
import ./seeds { Seeds }

with test_tabs

// The balls whose columns stand under an arrow, "up" or "down", in rising order.
fn balls_with_arrow(tab: BrowserTab, way: Str) -> List<Int> {
  chart = tab.bounding_box(css("#chart"))
  balls = tab.bounding_boxes(css(".arrow.{way}")).map(arrow => {
    column = ((arrow.x + arrow.width / 2.0 - chart.x) / chart.width * 20.0).to_int_clamped()
    name = tab.name_of(css("#chart > :nth-child({column + 1})"))
    name.replace(",", "").words().list()[1].to_int() else panic("there's no ball in {name}")
  })

  balls.sorted()
}

// The balls that are more than two standard deviations over a fair share, or under it if `sign` is
// -1. The wins are in the order of the balls' numbers.
fn balls_outside(wins: [Int], sign: F64) -> List<Int> {
  draws = F64(wins.sum())
  deviation = (draws * 0.05 * 0.95).sqrt()
  List
    .filled_by(20, at => at + 1)
    .filter(ball => (F64(wins[ball - 1]) - draws * 0.05) * sign > 2.0 * deviation)
}

fn spelled(balls: [Int]) -> Text {
  var text = ""
  for at, ball in balls {
    text += if at == 0 {
      "{ball}"
    } else if at == balls.size - 1 {
      " and {ball}"
    } else {
      ", {ball}"
    }
  }

  text
}

test "the words and arrows keep up with the wins, in either order of the chart, until a new run"
    with Seeds = KnownSeed {} {
  set_time_limit(8m)
  tab = open_page()
  tab.click("Rushed")
  tab.click("Build")
  tab.click("Reverse")
  tab.click("10×")
  wait(900ms)
  var seen = Set<Text>()
  for _ in 0..4 {
    wait(400ms)
    tab.click("By number")
    wins = looking.wins_by_column(tab)
    (above, below) = (balls_outside(wins, 1.0), balls_outside(wins, -1.0))
    words = "Biased toward {spelled(above)}. Biased against {spelled(below)}."
    seen.add(words)
    for order in ["By number", "By start"] {
      tab.click(order)
      expect tab.texts(css(".named")) == [words]
      expect balls_with_arrow(tab, "up") == above and balls_with_arrow(tab, "down") == below
    }
  }

  expect seen.size > 2 and tab.texts(css(".verdict h2")) == ["Bias found at 200 draws"]
  tab.click("Run again")
  expect not tab.has_text(css("body"), "Biased") and tab.count(css(".arrow")) == 0
}

fn has_ball_outside(tab: BrowserTab) -> Bool {
  wins = looking.wins_by_column(tab)
  balls_outside(wins, 1.0) + balls_outside(wins, -1.0) != []
}

test "a machine that hasn't failed a look isn't called biased, though columns are outside the band"
    with Seeds = KnownSeed {} {
  set_time_limit(8m)
  tab = open_page()
  tab.click("10×")
  wait(1200ms)
  for verdict in ["Too few draws", "No bias found yet"] {
    expect becomes_true(5s, () => tab.is_visible(verdict) and has_ball_outside(tab))
    expect not tab.has_text(css("body"), "Biased") and tab.count(css(".arrow")) == 0
  }
}

test "all 20 balls can be named in a small window, and the chart doesn't move as they're added" {
  set_time_limit(8m)
  tab = open_page()
  (width, height) = each((1024, 600), (1280, 800), (390, 740))
  tab.resize(width, height)

  // With no mixing, three balls take nearly all of the wins.
  tab.type("Mixing time", "0")
  tab.click("10×")
  wait(1500ms)
  expect tab.texts(css(".named")) == [
    "Biased toward 9, 18 and 19. "
      + "Biased against 1, 2, 3, 4, 5, 6, 7, 8, 10, 11, 12, 13, 14, 15, 16, 17 and 20.",
  ]

  (words, panel) = (tab.bounding_box(css(".named span")), tab.bounding_box(css(".chart-panel")))
  expect words.x >= panel.x and words.x + words.width <= panel.x + panel.width
  for box in tab.bounding_boxes(css(".chart-panel header > *, .arrow, .verdict")) {
    expect not box.overlaps(words)
  }

  shares = tab.bounding_box(css(".shares"))
  expect shares.y + shares.height <= panel.y + panel.height
  expect width == 390 or panel.y + panel.height <= F64(height)
  expect not tab.overflows_horizontally(css("html, .named"))

  // A screen reader skips what's inside a picture, or hidden from it.
  expect tab.count(css(":is([role=img], [aria-hidden]) .named")) == 0

  chart_height = tab.bounding_box(css("#chart")).height
  tab.click("Rushed")
  wait(1300ms)
  expect 0 < tab.count(css(".arrow")) < 12
  expect chart_height > 90.0 and tab.bounding_box(css("#chart")).height == chart_height
}
