// These open the page, and check which of its controls start a new experiment and which don't.
import test_tabs { BoundingBox, BrowserTab, css, role, wait }
import ./looking { open_page, wins_by_column }
import ./seeds { Seeds }

with test_tabs

const seed = 77

// With this the page's experiment is known, so a test can run the same one beside it.
pub data KnownSeed {}

pub KnownSeed is Seeds {
  fn next(self) -> Int { seed }
}

fn wins_unwatched(setup: Setup, draws: Int) -> List<Int> {
  var experiment = Experiment(setup, seed)
  while experiment.trial.tally.draws < draws { experiment.step() }
  experiment.trial.tally.counts.map(wins => Int(wins))
}

fn chi_square_of(wins: [Int]) -> F64 {
  share = F64(wins.sum()) / 20.0
  wins.sum(count => (F64(count) - share) * (F64(count) - share) / share)
}

pub fn click_seat(tab: BrowserTab, id: Int) {
  seat = looking.seat_of(tab, id)
  tab.point_at(css("main"), F64(seat.center.x), F64(seat.center.y))
  tab.pointer_down()
  tab.pointer_up()
}

test "no way of watching changes the draws or the count" with Seeds = KnownSeed {} {
  set_time_limit(8m)
  tab = open_page()
  tab.click("Rushed")
  tab.click("10×")
  wait(900ms)

  // The count is part way through its first round, and has to carry on from there.
  tab.click("Pause")
  wins = wins_by_column(tab)
  expect 0 < wins.sum() < 241
  tab.click("By start")
  tab.hover(css("#chart > :last-child"))
  click_seat(tab, 100)
  tab.focus(css("#chart > :first-child"))
  tab.press_in("Machine shown large", "right")
  tab.click("Build")
  tab.click("Rushed")
  tab.resize(1100, 760)
  wait(500ms)
  expect wins_by_column(tab) == wins

  for speed in ["¼×", "3×", "1×", "10×"] {
    tab.click(speed)
    tab.click("By number")
    tab.hover(css("#chart > :first-child"))
    wait(300ms)
    click_seat(tab, 7)
    tab.click("By start")
    wait(300ms)
  }

  tab.click("Pause")
  later_wins = wins_by_column(tab)
  expect later_wins.sum() > 400
  expect later_wins == wins_unwatched(Lesson.rushed.setup(), later_wins.sum())
}

test "the page's figures are those of the machine that was chosen" with Seeds = KnownSeed {} {
  set_time_limit(8m)
  tab = open_page()
  tab.click("Lopsided")
  tab.click("Make ball 5 heavy")
  tab.click("10×")

  // Two rounds have landed, and the third has yet to report.
  wait(2800ms)
  tab.click("Pause")
  setup = Setup { ..Lesson.lopsided.setup(), heavy: [5] }
  wins = wins_by_column(tab)
  expect 400 < wins.sum() < 482 and wins == wins_unwatched(setup, wins.sum())
  expect tab.texts(css(".chart-panel h2")) == ["{wins.sum()} draws"]
  expect tab.texts(css(".empty-runs"))
    == ["No ball found the tube in {482 - wins.sum()} of 482 runs."]
  expect tab.texts(css(".ladder b"))
    == [200, 400].map(draws => chi_square_of(wins_unwatched(setup, draws)).to_fixed(0))
}

test "running again gives new draws each time" {
  set_time_limit(8m)
  tab = open_page()
  tab.click("Rushed")
  tab.click("10×")
  var seen = List<List<Int>>()
  for _ in 0..3 {
    wait(1300ms)
    wins = wins_by_column(tab)
    expect wins.sum() == 241 and not seen.has(wins)
    seen.push(wins)
    tab.click("Run again")
  }
}

type Change = mixing | heavy_ball | extra_weight | loading | new_baffle | tube | blower | lesson

fn make(change: Change, tab: BrowserTab) {
  tab.click(if change is :loading | :new_baffle { "Build" } else { "Tamper" })
  match change {
    :mixing => tab.type("Mixing time", "1")
    :heavy_ball => tab.click("Make ball 7 heavy")
    :extra_weight => tab.type("Extra weight", "31")
    :loading => tab.click("Shuffle")
    :new_baffle => tab.click("Add a baffle")
    :tube => tab.press_in(role(:button, "Move the exit tube"), "left")
    :blower => {
      looking.drag_in_large_machine(tab, (0.0, 1.22), (0.05, 1.22))
      tab.pointer_up()
    }
    :lesson => tab.click("Rushed")
  }
}

test "every kind of change to the machine starts the count again" {
  set_time_limit(8m)
  tab = open_page()
  tab.type("Mixing time", "0")
  tab.click("10×")
  for change in Change.all {
    wait(700ms)
    expect not tab.is_visible("0 draws")

    // A frame passes, in which the old experiment would bring its count back.
    make(change, tab)
    wait(200ms)
    expect tab.is_visible("0 draws")
  }
}

test "two people can drag two parts at once, and both stay where they were put" {
  set_time_limit(8m)
  tab = open_page()
  wait(200ms)
  (tube, blower) = ("Move the exit tube", "Move the blower")
  (tube_x, blower_x) = (tab.bounding_box(tube).x, tab.bounding_box(blower).x)
  tab.finger_down(tube, 40.0, 40.0, finger: 1)
  tab.finger_down(blower, 40.0, 40.0, finger: 2)
  tab.finger_move(tube, 140.0, 40.0, finger: 1)
  tab.finger_move(blower, -60.0, 40.0, finger: 2)
  tab.finger_up(finger: 1)
  tab.finger_up(finger: 2)
  expect tab.bounding_box(blower).x < blower_x - 80.0
  expect tab.bounding_box(tube).x > tube_x + 80.0
}

// All that the page shows of the machine, apart from where its first baffle is.
fn rest_of_machine(tab: BrowserTab) -> (List<Text>, List<BoundingBox>) {
  (
    tab.texts(css("output, .heavy, .rack b, .question")),
    tab.bounding_boxes(css(".handle:not([aria-label$='baffle 1'])")),
  )
}

test "no kind of change is undone by a drag that was already under way" {
  set_time_limit(8m)
  tab = open_page()
  tab.click("Pause")
  tab.click("Baffled")
  wait(200ms)
  (x, y) = looking.in_large_machine(tab, -0.65, -0.51)
  tab.finger_down(css("main"), x, y)
  for at, change in Change.all {
    make(change, tab)
    changed = rest_of_machine(tab)
    tab.finger_move(css("main"), x + 20.0 + F64(at) * 5.0, y + 30.0)
    expect rest_of_machine(tab) == changed

    // The last change is to a lesson that has no baffles.
    if change != :lesson {
      expect tab.bounding_box("Move baffle 1").x > x + F64(at) * 5.0
    }
  }
}

test "sorting the notebook by verdict puts the quickest catch first" with Seeds = KnownSeed {} {
  set_time_limit(8m)
  tab = open_page()
  tab.click("10×")
  wait(1700ms)
  tab.click("Three heavy")
  wait(3s)
  tab.type("Extra weight", "24")
  wait(8s)
  tab.click("Rushed")
  wait(1200ms)
  tab.click("Notebook")
  tab.click("Verdict")
  expect tab.texts(css("dialog td:last-child")) == [
    "Bias found at 200 draws",
    "Bias found at 400 draws",
    "Bias found at 1,500 draws",
    "No bias found yet",
  ]
}

test "the notebook cuts nothing off, even for the most altered machine" {
  set_time_limit(8m)
  tab = open_page()
  tab.click("Lopsided")
  tab.type("Mixing time", "20")
  for number in 10..=20 { tab.click("Make ball {number} heavy") }
  tab.click("Build")
  tab.click("Reverse")
  tab.click("10×")
  wait(2s)
  tab.click("Pause")
  tab.click("Notebook")
  tab.resize(each(1280, 390), 800)
  expect tab.has_text(css("dialog"), "19, 20 (+30%)")
  expect not tab.overflows_horizontally(css("dialog td"))
}

test "a reload keeps the notebook, with the experiment that was running" {
  set_time_limit(8m)
  tab = open_page()
  tab.click("10×")
  wait(1700ms)
  tab.click("Rushed")
  wait(1200ms)
  for _ in 0..2 {
    tab.reload()
    tab.click("Notebook")
    expect tab.texts(css("dialog td:first-child, dialog td:nth-child(2), dialog td:last-child"))
      == ["2", "2.0 s", "Bias found at 200 draws", "1", "6.0 s", "No bias found yet"]
    expect tab.is_visible("0 draws") and tab.texts(css("output"))[0] == "2.0 s"
  }
}

test "a machine that a lesson has replaced can be had back" {
  set_time_limit(2m)
  tab = test_tabs.open_tab("/")
  tab.type("Mixing time", "42")
  tab.click("Make ball 9 heavy")
  tab.click("Rushed")
  tab.click("Baffled")
  expect tab.texts(css("output, .heavy")) == ["5.0 s", "+30%"]

  tab.click("Undo")
  expect tab.texts(css("output, .heavy")) == ["4.2 s", "9", "+30%"]
}

// All that the page shows of the machine.
pub fn whole_machine(tab: BrowserTab) -> (List<Text>, List<BoundingBox>) {
  var words = List<Text>()
  for job in ["Build", "Tamper"] {
    tab.click(job)
    words += tab.texts(css("output, .heavy, .rack b, .question"))
  }

  (words, tab.bounding_boxes(css(".handle")))
}

test "every kind of change to the machine outlasts a reload" {
  set_time_limit(8m)
  tab = open_page()
  wait(200ms)
  for change in Change.all {
    before = whole_machine(tab)
    make(change, tab)
    changed = whole_machine(tab)
    expect changed != before

    tab.reload()
    tab.set_gpu_drawing(false)
    wait(200ms)
    expect whole_machine(tab) == changed
  }
}

test "the page still works if it can't save, or can't read what it saved" {
  set_time_limit(2m)
  tab = test_tabs.open_tab("/")
  tab.click("Build")
  tab.click("Reverse")
  text = tab.stored(:session, "work") else panic("nothing was saved")
  expect text.contains("[20,19,")

  // A rack with two of one number is refused.
  tab.store(:session, "work", text.replace("[20,19,", "[20,20,"))
  tab.reload()
  expect tab.attribute("Well mixed", "aria-pressed") == "true"

  tab.set_storage_full(true)
  tab.click("Rushed")
  expect tab.texts(css("output"))[0] == "2.0 s"
}
