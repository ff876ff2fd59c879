// These open the page, and plan and run studies.
import json
import test_tabs { BrowserTab, becomes_true, css, open_tab, wait }
import ./ending { caught_at, not_caught, too_few }
import ./lessons { Lesson }
import ./setup { Setup }
import ./study { study_of }
import ./experiment { Experiment }
import ./lab { KnownSeed }
import ./looking { open_page }
import ./notebook { Entry }
import ./seeds { Seeds }

with test_tabs

fn add_lessons(tab: BrowserTab, lessons: [Str]) {
  tab.click("Study")
  for lesson in lessons {
    tab.click(lesson)
    tab.click("Add this machine")
  }
}

test "a plan has up to four different machines, which are lettered from A" {
  set_time_limit(4m)
  tab = open_tab("/")
  add_lessons(tab, ["Rushed"])
  expect not tab.has_text(css("aside"), "already")
  add_lessons(tab, ["Rushed"])
  expect tab.texts(css(".plan li")) == ["A 2.0 s · none heavy · standard"]
  expect tab.is_visible("This machine is already in the plan, as A.")

  add_lessons(tab, ["Three heavy", "Baffled", "Lopsided", "Well mixed"])
  expect tab.count(css(".plan li")) == 4 and tab.is_visible("A plan holds at most 4 machines.")
  expect tab.texts(css(".plan li"))[1] == "B 6.0 s · heavy 4, 11, 17 (+30%) · standard"

  tab.click("Remove B")
  expect not tab.is_visible("A plan holds at most 4 machines.")
  expect tab.texts(css(".plan li")) == [
    "A 2.0 s · none heavy · standard",
    "B 5.0 s · none heavy · 2 baffles",
    "C 6.0 s · none heavy · blower moved, tube moved, 1 baffle",
  ]
}

test "each change to the plan outlasts a reload" {
  set_time_limit(4m)
  tab = open_tab("/")
  add_lessons(tab, ["Lopsided"])
  tab.click("Rushed")
  shown = css(".plan li, .launch [aria-pressed=true]")
  for button in ["Add this machine", "20 repeats", "Remove A"] {
    before = tab.texts(shown)
    tab.click(button)
    changed = tab.texts(shown)
    tab.reload()
    tab.click("Study")
    expect changed != before and tab.texts(shown) == changed
  }
}

test "work that was saved before there were studies still opens" {
  set_time_limit(4m)
  tab = test_tabs.open_blank_tab()
  entry = `{"number":1,"mixing":"2.0 s","heavy":"None","build":"standard","draws":241,`
    + `"caught_at":200,"verdict":"Bias found at 200 draws"}`
  tab.store(:session, "work", `{"setup":{"mixing_tenths":42},"entries":[` + entry + "]}")
  tab.visit("/")
  expect tab.texts(css("output"))[0] == "4.2 s"
  tab.click("Notebook")
  expect tab.texts(css("dialog tbody tr")) == ["1 2.0 s None standard 241 Bias found at 200 draws"]
}

fn progress(tab: BrowserTab) -> Text { tab.texts(css("#results [role=status]"))[0] }

fn wait_for(tab: BrowserTab, words: Str) {
  for _ in 0..600 {
    if progress(tab) == words { return }
    wait(200ms)
  }

  panic("the page never said {words}")
}

// The notebook's lines, oldest first.
fn notebook_lines(tab: BrowserTab) -> List<Text> {
  tab.click("Notebook")
  lines = tab.texts(css("dialog tbody tr")).reversed()
  tab.click("Close")
  lines
}

// Reads a machine's dots by the heading that each stands under on the screen.
fn dots_in_row(tab: BrowserTab, row: Int) -> List<Text> {
  dots = tab.bounding_boxes(css(".plot li:nth-child({row}) i"))
  headings = tab.texts(css(".axis small"))
  var piles = List<Text>()
  for at, box in tab.bounding_boxes(css(".axis small")) {
    count =
      dots.count(dot => box.x <= dot.x and dot.x + dot.width <= box.x + box.width and dot.y > box.y)
    if count > 0 { piles.push("{count} under {headings[at]}") }
  }

  piles
}

// The lines of the CSV that follow its headings.
fn csv_lines(tab: BrowserTab) -> List<Text> {
  tab.click("Download CSV")
  file = tab.downloads().last() else panic("nothing was downloaded")
  file.text().lines()[1..].map(line => "{line}")
}

fn wins_in(line: Str) -> List<Int> {
  line.split(',').list()[7..].map(cell => cell.to_int() else panic("{cell} isn't a count"))
}

const luck = "Luck alone catches a fair machine in up to one repeat in 20."

fn rushed_lines(mark: Str) -> List<Text> {
  List.filled_by(
    5,
    at => "{at + 1} 2.0 s None standard {mark}, repeat {at + 1} 200 Bias found at 200 draws",
  )
}

test "the rushed machine is caught at exactly 200 draws in each of five repeats, at any speed" {
  set_time_limit(8m)
  tab = open_page()
  tab.click("Study")
  expect tab.is_disabled("Start")
  add_lessons(tab, ["Rushed"])
  tab.click(each("1×", "10×"))
  tab.click("Start")
  expect progress(tab) == "Running A, repeat 1 of 5" and tab.is_visible(luck)

  wait_for(tab, "Completed all 5 repeats")
  expect notebook_lines(tab) == rushed_lines("Study 1, A")
  expect dots_in_row(tab, 1) == ["5 under 200"]
  expect tab.name_of(css(".pile [role=img]")) == "Caught at 200 draws: 5 repeats"
  expect tab.texts(css(".summary > *")) == ["Caught in 5 of 5", "Half were caught by 200 draws"]
  expect tab.is_visible(luck)

  wins = csv_lines(tab).map(line => wins_in(line))
  expect wins.map(counts => counts.sum()) == [200, 200, 200, 200, 200] and Set.of(wins).size == 5
}

test "a stop or a reload ends a study for good, and keeps its finished repeats"
    with Seeds = KnownSeed {} {
  set_time_limit(8m)
  tab = open_page()
  add_lessons(tab, ["Rushed"])

  // With this seed, B isn't caught until 1,500 draws.
  tab.click("Three heavy")
  tab.click("Tamper")
  tab.type("Extra weight", "24")
  tab.click("Study")
  tab.click("Add this machine")
  tab.click("10×")
  tab.click("Start")
  for turn in ["B, repeat 1", "A, repeat 2", "B, repeat 2"] { wait_for(tab, "Running {turn} of 5") }
  expect becomes_true(10s, () => tab.count(css(".ladder b")) == 2)
  expect progress(tab) == "Running B, repeat 2 of 5"

  draws = tab.texts(css(".chart-panel h2"))[0].replace(" draws", "")
  if each(false, true) { reload(tab) } else { tab.click("Stop") }
  expect progress(tab) == "Stopped after 3 of 10 repeats"
  expect dots_in_row(tab, 1) == ["2 under 200"] and dots_in_row(tab, 2) == ["1 under 1.5k"]
  expect tab.count(css(".summary")) == 0 and tab.is_visible(luck)
  expect csv_lines(tab).map(line => "{line.first_bytes(4)}") == ["A,1,", "B,1,", "A,2,"]
  lines = notebook_lines(tab)
  expect lines.size == 4 and lines[1].contains("Study 1, B, repeat 1 ")
  expect lines[3].ends_with("Study 1, B, repeat 2 {draws} No bias found yet")

  // The next experiment is an ordinary one, which the study takes no notice of.
  tab.click("Rushed")
  tab.click("10×")
  wait(1300ms)
  expect notebook_lines(tab) == lines + ["5 2.0 s None standard 241 Bias found at 200 draws"]
  expect progress(tab) == "Stopped after 3 of 10 repeats"
}

fn reload(tab: BrowserTab) {
  tab.reload()
  tab.set_gpu_drawing(false)
}

type Way = completing | stopping | reloading

test "a study runs the machine as it was added, and the class's own comes back however it ends" {
  set_time_limit(8m)
  tab = open_page()
  add_lessons(tab, ["Rushed"])
  tab.click("Tamper")
  tab.type("Mixing time", "40")
  tab.click("Build")
  tab.click("Add a baffle")
  for at, way in Way.all {
    tab.click("10×")
    tab.click("Study")
    tab.click("Start")
    tab.click("Tamper")
    wait_for(tab, "Running A, repeat 2 of 5")
    expect tab.texts(css("output"))[0] == "2.0 s" and tab.count(css(".handle")) == 3
    match way {
      :completing => wait_for(tab, "Completed all 5 repeats")
      :stopping => tab.click("Stop")
      :reloading => reload(tab)
    }

    wait(200ms)
    expect tab.texts(css("output"))[0] == "4.0 s" and tab.is_enabled("Move baffle 1")
    expect tab.is_enabled("Mixing time") and tab.is_visible("0 draws")
    expect notebook_lines(tab).has(
      "{[1, 6, 7][at]} 2.0 s None standard Study {at + 1}, A, repeat 1 200 Bias found at 200 draws"
    )
  }
}

fn drag_across(tab: BrowserTab, target: Str) {
  box = tab.bounding_box(target)
  tab.point_at(css("main"), box.x + 14.0, box.y + 14.0)
  tab.pointer_down()
  for step in 1..=3 {
    tab.point_at(css("main"), box.x + 14.0 + 30.0 * F64(step), box.y + 14.0)
  }

  tab.pointer_up()
}

test "while a study runs, nothing changes its plan or its machine" {
  set_time_limit(8m)
  tab = open_page()
  tab.type("Mixing time", "42")
  add_lessons(tab, ["Baffled"])
  expect tab.is_visible("Undo")
  tab.click("Start")
  wait(200ms)
  expect not tab.is_visible("Undo") and tab.is_disabled("Run again")

  // The keys can't reach a control that's disabled.
  before = lab.whole_machine(tab)
  for job in ["Tamper", "Study", "Build"] {
    tab.click(job)
    expect tab.count(css(":is(.lessons, .jobs) :is(button, input):enabled, .handle:enabled")) == 0
  }

  for target in [css(".rack li", text: "16"), "Move baffle 1", "Move the exit tube"] {
    drag_across(tab, target)
  }

  expect lab.whole_machine(tab) == before
  tab.click("Stop")
  expect lab.whole_machine(tab) == before
}

test "a part that someone is holding at the start neither moves nor holds up the study" {
  set_time_limit(8m)
  tab = open_page()
  add_lessons(tab, ["Rushed"])
  tab.click("10×")
  wait(200ms)
  (x, y) = looking.in_large_machine(tab, 0.0, -1.26)
  tab.finger_down(css("main"), x, y)
  tab.finger_move(css("main"), x + 30.0, y)
  tab.click("Start")
  tab.finger_move(css("main"), x - 150.0, y)
  wait_for(tab, "Completed all 5 repeats")
  tab.finger_move(css("main"), x - 160.0, y)
  tab.finger_up()
  expect notebook_lines(tab) == rushed_lines("Study 1, A")
  expect tab.bounding_box("Move the exit tube").x > tab.bounding_box("Move the blower").x + 15.0
}

// Opens the page on the results of four machines with 20 repeats each.
pub fn open_largest_study() -> BrowserTab {
  altered = Setup { ..Lesson.lopsided.setup(), heavy: [2, 9, 13, 14, 15, 20] }
  machines = [Lesson.rushed.setup(), Lesson.weighted.setup(), Setup {}, altered]
  (spread, passed, starved) = ([200, 400, 700, 700, 2000].map(caught_at), not_caught(), too_few(9))
  endings =
    List.filled_by(20, at => at).flat_map(at => [spread[0], spread[at % 5], passed, starved])
  tab = open_page()
  saved = json.encode(study_of(machines, 20, endings))
  tab.store(:session, "work", `{"setup":{},"entries":[],"study":` + saved + "}")
  reload(tab)
  tab
}

fn is_in_window(tab: BrowserTab, target: Str, width: Int, height: Int) -> Bool {
  tab.bounding_boxes(target).all(
    box => box.x >= 0.0
      and box.y > -1.0
      and box.x + box.width <= F64(width)
      and box.y + box.height <= F64(height)
  )
}

test "the largest study's results can all be seen with the large machine, even in a small window" {
  set_time_limit(8m)
  tab = open_largest_study()
  (width, height) = each((1024, 600), (390, 740))
  tab.resize(width, height)
  wait(200ms)
  tab.scroll_by(css("h1"), 0.0, tab.bounding_box(css("#hall")).y)
  expect is_in_window(tab, css("#hall, #results"), width, height)
  expect width == 390 or is_in_window(tab, css("main, .stage, aside footer"), width, height)
  expect not tab.bounding_box(css("#hall")).overlaps(tab.bounding_box(css("#results")))
  expect not tab.overflows_horizontally(css("html, .lessons, #results, .plot, .axis small"))

  (last_row, note) = (tab.bounding_box(css(".plot li:last-child")), tab.bounding_box(css(".luck")))
  expect last_row.y + last_row.height <= note.y
  expect [1, 2, 3, 4].map(row => dots_in_row(tab, row).join(", ")) == [
    "20 under 200",
    "4 under 200, 4 under 400, 8 under 700, 4 under 2k",
    "20 under Not caught",
    "20 under Too few draws",
  ]

  // The results outlast a change of plan, and the next start replaces them and brings them into
  // view.
  before = tab.texts(css("#results"))
  add_lessons(tab, ["Lopsided", "Three heavy", "Baffled"])
  expect tab.texts(css("#results")) == before
  tab.click("Start")
  expect tab.texts(css("#results h2, .machine b")) == ["Study 2", "A", "B", "C"]
  expect tab.count(css(".pile i")) == 0 and is_in_window(tab, css("#hall, #results"), width, height)
}

test "a machine with a blocked tube has too few draws, and doesn't hold up the study" {
  set_time_limit(8m)
  tab = open_page()
  tab.type("Mixing time", "0")
  tab.click("Build")
  tab.click("Add a baffle")
  wait(200ms)
  for (from, to) in [((-0.35, -0.38), (0.45, -0.85)), ((-0.7, -0.15), (-0.45, -0.85))] {
    looking.drag_in_large_machine(tab, from, to)
    tab.pointer_up()
  }

  tab.click("Study")
  tab.click("Add this machine")
  add_lessons(tab, ["Rushed"])
  tab.click("10×")
  tab.click("Start")
  wait_for(tab, "Completed all 10 repeats")
  expect dots_in_row(tab, 1) == ["5 under Too few draws"] and dots_in_row(tab, 2) == ["5 under 200"]
  expect tab.texts(css(".summary > *")) == [
    "Caught in 0 of 5",
    "Too few draws to say",
    "Caught in 5 of 5",
    "Half were caught by 200 draws",
  ]
  expect notebook_lines(tab) == rushed_lines("Study 1, B")

  lines = csv_lines(tab)
  expect lines.size == 10
  for at in 0..5 {
    expect lines[2 * at] == "A,{at + 1},0.0,,0,too few draws,0{",0".repeat(20)}"
    expect lines[2 * at + 1].starts_with("B,{at + 1},2.0,,0,caught,200,")
  }
}

// The page's experiments get the seeds 1, 2, 3 and so on.
type CountingSeeds { given: Int = 0 }

CountingSeeds is Seeds {
  fn next(edit self) -> Int {
    @given += 1
    @given
  }
}

// The wins at the last look of an experiment that's run with no page and no study.
fn last_look(setup: Setup, seed: Int) -> List<Int> {
  var alone = Experiment(setup, seed)
  while alone.trial.next_look() is not none { alone.step() }
  alone.trial.tally.counts.map(wins => Int(wins))
}

test "however a study is watched, its dots, notebook and CSV are those of the same experiments run alone"
    with Seeds = CountingSeeds {} {
  set_time_limit(8m)
  tab = open_page()
  for lesson in ["Nearly enough", "Rushed"] {
    wait(200ms)
    add_lessons(tab, [lesson])
  }

  // That makes three experiments before the study. The third has draws, which must stay out of it.
  tab.click("10×")
  wait(1300ms)
  tab.click("Start")
  while not progress(tab).contains("repeat 3") {
    for at, speed in ["¼×", "3×", "Pause", "1×", "10×"] {
      tab.click(speed)
      tab.click(if at % 2 == 0 { "By start" } else { "By number" })
      wait(200ms)
      lab.click_seat(tab, 7 + at)
      tab.hover(css("#chart > :first-child"))
      before = tab.texts(css(".chart-panel h2, #results"))
      wait(if speed == "10×" { 1s } else { 300ms })
      expect speed != "Pause" or tab.texts(css(".chart-panel h2, #results")) == before
    }
  }

  tab.click("Stop")
  (lines, entries) = (csv_lines(tab), notebook_lines(tab))
  expect entries[0] == "1 2.0 s None standard 241 Bias found at 200 draws"
  expect lines.size >= 4
    and entries.size == lines.size + 1
    and tab.count(css(".pile i")) == lines.size
  for at, line in lines {
    wins = last_look([Lesson.nearly_enough, Lesson.rushed][at % 2].setup(), at + 4)
    (mark, draws) = ("{["A", "B"][at % 2]}, repeat {at / 2 + 1}", wins.sum().with_commas())
    expect wins_in(line) == wins
    expect entries[at + 1].ends_with("{mark} {draws} Bias found at {draws} draws")

    alike = lines.count(other => other[0] == line[0] and wins_in(other).sum() == wins.sum())
    expect tab.count(css(".plot li:nth-child({at % 2 + 1}) [aria-label^='Caught at {draws} '] i"))
      == alike
  }
}

test "hiding a study's results gives their room back, and changes no draw, count or record" {
  set_time_limit(8m)
  tab = open_page()
  tab.resize(1024, 600)
  add_lessons(tab, ["Rushed"])
  tab.click("10×")
  wait(200ms)
  handles = tab.bounding_boxes(css(".handle"))
  tab.click("Start")
  wait_for(tab, "Running A, repeat 3 of 5")
  expect not tab.is_visible("Hide results") and tab.bounding_boxes(css(".handle")) != handles

  tab.click("Stop")
  wait(900ms)
  tab.click("Pause")
  (wins, lines) = (looking.wins_by_column(tab), notebook_lines(tab))
  (shown, csv) = (tab.texts(css("#results")), csv_lines(tab))
  saved = tab.stored(:session, "work")
  expect wins.sum() > 0 and csv.size == 2 and not tab.is_visible("Show results")

  tab.click("Hide results")
  expect tab.count(css("#results")) == 0 and tab.is_focused(css(".floor"))
  wait(200ms)
  expect tab.bounding_boxes(css(".handle")) == handles
  expect looking.wins_by_column(tab) == wins and notebook_lines(tab) == lines

  tab.click("Show results")
  expect tab.is_focused(css("#results")) and not tab.is_visible("Show results")
  wait(200ms)
  expect tab.texts(css("#results")) == shown and dots_in_row(tab, 1) == ["2 under 200"]
  expect csv_lines(tab) == csv and tab.stored(:session, "work") == saved
  expect looking.wins_by_column(tab) == wins

  tab.click("Hide results")
  tab.click("Start")
  expect tab.texts(css("#results h2")) == ["Study 2"] and tab.is_focused(css("#results"))
  expect tab.is_enabled("Stop") and not tab.is_visible("Show results")
}

test "hidden results come back into view by their button or a reload, even in a small window" {
  set_time_limit(8m)
  tab = open_largest_study()
  (width, height) = each((1024, 600), (390, 740))
  tab.resize(width, height)
  shown = tab.texts(css("#results"))
  tab.click("Hide results")
  add_lessons(tab, ["Lopsided", "Three heavy", "Baffled", "Rushed"])
  expect tab.count(css("#results")) == 0
  expect width == 390
    or not tab.bounding_box("Show results").overlaps(tab.bounding_box(css("aside footer")))

  tab.click("Show results")
  expect tab.texts(css("#results")) == shown
  expect is_in_window(tab, css("#hall, #results"), width, height)

  tab.click("Hide results")
  reload(tab)
  expect tab.texts(css("#results")) == shown
}

// With this seed, the first lopsided machine draws ball 11.
data SeedForEleven {}

SeedForEleven is Seeds {
  fn next(self) -> Int { 31 }
}

test "the caption is clear of the machines, their handles and the panels, and large enough to read"
    with Seeds = SeedForEleven {} {
  set_time_limit(8m)
  tab = open_largest_study()
  tab.click("Lopsided")
  wait(9500ms)
  tab.click("Pause")
  for (width, height) in [(1024, 600), (390, 740), (1920, 1080)] {
    tab.resize(width, height)
    wait(200ms)
    expect tab.texts(css(".caption")) == ["Machine 1 drew ball 11"]
    (words, hall) = (tab.bounding_box(css(".caption span")), tab.bounding_box(css("#hall")))
    expect words.height >= 14.0 and hall.x < words.x and words.x + words.width < hall.x + hall.width
    for box in tab.bounding_boxes(css("#hall, .handle, .aim-cone, #results, .chart-panel")) {
      expect not box.overlaps(words)
    }
  }

  // No part reaches lower than the standard blower does, when the machine is as large as it gets.
  tab.click("Hide results")
  tab.click("Well mixed")
  wait(200ms)
  expect tab.texts(css(".caption")) == ["Machine 1 is loaded"]
  expect not tab.bounding_box("Move the blower").overlaps(tab.bounding_box(css(".caption")))
}

test "the notebook's draws have commas and sort by size, while the CSV's have none" {
  set_time_limit(4m)
  tab = test_tabs.open_blank_tab()
  entries = [(4, 3000), (3, 1_234_567), (2, 700), (1, 10_000)].map(((number, draws)) => Entry {
    number,
    mixing: "6.0 s",
    heavy: "None",
    build: "standard",
    draws,
    caught_at: 700,
    verdict: "Bias found at 700 draws",
    mark: "Study 1, A, repeat 1",
  })

  saved = json.encode(study_of([Setup {}], 5, [caught_at(3000)]))
  tab.store(
    :session,
    "work",
    `{"setup":{},"entries":` + json.encode(entries) + `,"study":` + saved + "}",
  )
  tab.resize(1024, 600)
  tab.visit("/")
  expect csv_lines(tab)[0].starts_with("A,1,6.0,,0,caught,3000,")

  tab.click("Notebook")
  cells = css("dialog td:nth-last-child(2)")
  expect tab.texts(cells) == ["3,000", "1,234,567", "700", "10,000"]
  expect not tab.overflows_horizontally(css("dialog td"))
  tab.click("Draws")
  expect tab.texts(cells) == ["700", "3,000", "10,000", "1,234,567"]
}
