// Helpers for the tests that open the page and look at its picture.
import shading { vec2 }
import test_tabs { BrowserTab, TestColor, css, open_blank_tab, wait }
import ./layout { Area, Seat }

// The GPU is drawn in software, so drawing is left off until a test wants to look.
pub fn open_page() -> BrowserTab {
  tab = open_blank_tab()
  tab.add_gpu()
  tab.resize(1280, 800)
  tab.set_frame_rate(10)
  tab.visit("/")
  tab.set_gpu_drawing(false)
  tab
}

// Lets the time pass, and draws the last of its frames.
pub fn draw_after(tab: BrowserTab, time: Duration) {
  tab.set_gpu_drawing(false)
  wait(time - 200ms)
  tab.set_gpu_drawing(true)
  wait(200ms)
}

// x and y are pixels from the window's top left corner.
pub fn color_in_window(tab: BrowserTab, x: F64, y: F64) -> TestColor {
  canvas = tab.bounding_box(css("canvas"))
  tab.color_at(css("canvas"), x - canvas.x, y - canvas.y)
}

// Turns a point of the large machine, in radii from its center, into one of the window.
pub fn in_large_machine(tab: BrowserTab, x: F64, y: F64) -> (F64, F64) {
  hall = tab.bounding_box(css("#hall"))
  radius = hall.height / 2.9
  (hall.x + hall.width / 2.0 + x * radius, hall.y + hall.height / 2.0 + y * radius)
}

pub fn color_in_large_machine(tab: BrowserTab, x: F64, y: F64) -> TestColor {
  (window_x, window_y) = in_large_machine(tab, x, y)
  color_in_window(tab, window_x, window_y)
}

pub type Hue = dark | gray | red | yellow | green | blue | violet | pink

pub fn hue_of(color: TestColor) -> Hue {
  (most, least) = (max(color.r, max(color.g, color.b)), min(color.r, min(color.g, color.b)))
  if most < 100 { return :dark }
  if most - least < most / 4 { return :gray }
  if most == color.b {
    return if color.r > color.g { :violet } else { :blue }
  }

  if color.r < color.g * 4 / 5 { return :green }
  if color.b > color.g { return :pink }
  if color.g > color.r * 3 / 5 { :yellow } else { :red }
}

// The hue of the ball in a place of the large machine's rack. It's read beside the ball's label.
pub fn racked_hue(tab: BrowserTab, column: Int, row: Int) -> Hue {
  hue_of(color_in_large_machine(tab, F64(column - 2) * 0.22 + 0.08, 0.765 - F64(row) * 0.22))
}

// How much blue there is just inside the top of the large machine's wall.
pub fn blue_along_wall(tab: BrowserTab) -> Int {
  angles = List.filled_by(10, k => 0.2 + F64(k) * 0.03)
  angles.sum(angle => color_in_large_machine(tab, angle.sin() * 0.95, angle.cos() * -0.95).b)
}

// A machine's seat, in the window's pixels.
pub fn seat_of(tab: BrowserTab, id: Int) -> Seat {
  hall = tab.bounding_box(css("#hall"))
  area = Area {
    top_left: vec2(F32(hall.x), F32(hall.y)),
    size: vec2(F32(hall.width), F32(hall.height)),
  }

  layout.seats_in(area)[id]
}

pub fn color_in_seat(tab: BrowserTab, seat: Seat, x: F32, y: F32) -> TestColor {
  at = seat.center + vec2(x, y) * seat.radius
  color_in_window(tab, F64(at.x), F64(at.y))
}

// The wins that the page gives in words for each column of the chart, from left to right.
pub fn wins_by_column(tab: BrowserTab) -> List<Int> {
  List.filled_by(20, column => {
    words = tab.name_of(css("#chart > :nth-child({column + 1})"))
    words.words().list()[5].to_int() else panic("there's no count in {words}")
  })
}

// `height` is in pixels above the bottom of the chart, and `offset` is in columns to the right.
pub fn hue_in_column(tab: BrowserTab, column: Int, height: F64, offset: F64 = 0.0) -> Hue {
  chart = tab.bounding_box(css("#chart"))
  x = chart.x + (F64(column) + 0.5 + offset) * chart.width / 20.0
  hue_of(color_in_window(tab, x, chart.y + chart.height - height))
}

// How many pixels above the chart's floor the top of a pile is, to the nearest few.
pub fn pile_height(tab: BrowserTab, column: Int) -> F64 {
  var height = tab.bounding_box(css("#chart")).height - 2.0
  while height > 34.0 and hue_in_column(tab, column, height, offset: -0.3) is :dark | :gray {
    height -= 5.0
  }

  height - 34.0
}

pub fn is_anything_in_columns(tab: BrowserTab) -> Bool {
  List.filled_by(20, column => column).any(column => is_anything_in_column(tab, column))
}

pub fn is_anything_in_column(tab: BrowserTab, column: Int) -> Bool {
  [45.0, 61.0, 77.0, 93.0, 109.0].any(height => hue_in_column(tab, column, height) != :dark)
}

// Whether a racked ball's label has ink further to the right than a single digit reaches.
pub fn has_two_digits(tab: BrowserTab, column: Int, row: Int) -> Bool {
  (x, y) = (F64(column - 2) * 0.22, 0.765 - F64(row) * 0.22)
  [0.034, 0.039, 0.044].any(right => hue_of(color_in_large_machine(tab, x + right, y)) == :dark)
}

// Takes hold of the large machine at one point, and drags to another without letting go.
pub fn drag_in_large_machine(tab: BrowserTab, from: (F64, F64), to: (F64, F64)) {
  (from_x, from_y) = in_large_machine(tab, from.0, from.1)
  (to_x, to_y) = in_large_machine(tab, to.0, to.1)
  tab.point_at(css("main"), from_x, from_y)
  tab.pointer_down()
  tab.point_at(css("main"), to_x, to_y)
}

// How many pixels above the chart's floor its white line is. It's read between two columns.
pub fn fair_line_height(tab: BrowserTab) -> F64 {
  for height in 35..150 {
    if hue_in_column(tab, 0, F64(height), offset: 0.5) == :gray { return F64(height) - 34.0 }
  }

  panic("the chart has no line")
}
