// The panel of controls beside the stage.
import icons { Icon }
import widgets/tabs
import widgets/toasts
import ./building { Building }
import ./lab
import ./lessons { Lesson }
import ./notebook_dialog { NotebookDialog }
import ./studying { Studying }
import ./tampering { Tampering }
import ./watching { Speed }

table Job | label: Str {
  tamper  | "Tamper"
  build   | "Build"
  study   | "Study"
}

pub view Controls() {
  var job = Job.tamper
  var is_reading = false

  <aside>
    <hgroup>
      <h1>"Is the Raffle Fair?"</h1>
      <p>
        "One machine and 240 copies, each from a slightly different start. "
        "A ball's color shows where it began. Click a copy to see it large."
      </p>
    </hgroup>
    <Lessons/>
    <tabs.Tabs
      id="jobs"
      aria-label="Controls"
      items={Job.all}
      selected={@job}
      on.select={@job = value}
    >
      view label(tab) { {tab.label} }
    </tabs.Tabs>
    <tabs.Panel id="jobs" class="jobs">
      <fieldset disabled={lab.is_studying}>
        match @job {
          :tamper => <Tampering/>
          :build => <Building/>
          :study => <Studying/>
        }
      </fieldset>
    </tabs.Panel>
    <footer>
      <Speeds/>
      <div class="buttons">
        <button disabled={lab.is_studying} on.click={lab.start_over()}>
          <Icon name={icons.rotate_ccw}/>"Run again"
        </button>
        <button on.click={@is_reading = true}><Icon name={icons.notebook_pen}/>"Notebook"</button>
      </div>
    </footer>
  </aside>
  if @is_reading {
    <NotebookDialog entries={lab.entries} on.close={@is_reading = false}/>
  }
}

view Speeds() {
  claim lab.start_over never called

  <div class="segmented" role="group" aria-label="Speed">
    for speed in Speed.all {
      <button
        class="small"
        aria-pressed={watching.speed == speed}
        on.click={watching.set_speed(speed)}
      >
        {speed.label}
      </button>
    }
  </div>
}

view Lessons() {
  live current = Lesson.all.first_where(lesson => lesson.setup() == lab.chosen)

  action open(lesson: Lesson) {
    overlap if running

    replaced = if @current is none { some(lab.chosen) } else { none }
    lab.choose(lesson.setup())
    own = replaced else return
    if await toasts.show_with_button("The lesson replaced your machine.", "Undo") {
      lab.choose(own)
    }
  }

  task withdraw_undo {
    run while lab.is_studying

    open.stop()
  }

  <section aria-label="Things to try">
    <div class="lessons">
      for lesson in Lesson.all {
        <button
          class="small"
          aria-pressed={@current == lesson}
          disabled={lab.is_studying}
          on.click={open(lesson)}
        >
          {lesson.label}
        </button>
      }
    </div>
    <p class="question">
      {@current?.question else "This machine is your own. Will the test find it out?"}
    </p>
  </section>
}
