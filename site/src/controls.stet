// The panel of controls beside the stage.
import icons { Icon }
import widgets/tabs
import ./building { Building }
import ./lab { Speed }
import ./lessons { Lesson }
import ./notebook_dialog { NotebookDialog }
import ./numbers { Number, ball_count }
import ./setup { Setup }
import ./swatch { Swatch }
import ./wording

table Job | label: Str {
  tamper  | "Tamper"
  build   | "Build"
}

pub view Controls() {
  var job = Job.tamper
  var is_reading = false

  <aside>
    <hgroup>
      <h1>"Is the Raffle Fair?"</h1>
      <p>
        "One machine and 240 copies, each from a slightly different start. A ball's color shows where it began. Click a copy to see it large."
      </p>
    </hgroup>
    <Lessons/>
    <tabs.Tabs
      id="jobs"
      aria-label="Controls"
      items={Job.all}
      selected={@job}
      on.select={@job = value}
    >
      view label(tab) { {tab.label} }
    </tabs.Tabs>
    <tabs.Panel id="jobs" class="jobs">
      match @job {
        :tamper => <Tampering/>
        :build => <Building/>
      }
    </tabs.Panel>
    <footer>
      <div class="segmented" role="group" aria-label="Speed">
        for speed in Speed.all {
          <button class="small" aria-pressed={lab.speed == speed} on.click={lab.set_speed(speed)}>
            {speed.label}
          </button>
        }
      </div>
      <div class="buttons">
        <button on.click={lab.start_over()}><Icon name={icons.rotate_ccw}/>"Run again"</button>
        <button on.click={@is_reading = true}><Icon name={icons.notebook_pen}/>"Notebook"</button>
      </div>
    </footer>
  </aside>
  if @is_reading {
    <NotebookDialog entries={lab.entries} on.close={@is_reading = false}/>
  }
}

view Lessons() {
  live current = Lesson.all.first_where(lesson => lesson.setup() == lab.chosen)

  <section aria-label="Things to try">
    <div class="lessons">
      for lesson in Lesson.all {
        <button
          class="small"
          aria-pressed={@current == lesson}
          on.click={lab.choose(lesson.setup())}
        >
          {lesson.label}
        </button>
      }
    </div>
    <p class="question">
      {@current?.question else "This machine is your own. Will the test find it out?"}
    </p>
  </section>
}

// The two things that pupils do to spoil a raffle.
view Tampering() {
  live setup = lab.chosen

  <section>
    <label>
      <span>
        "Mixing time" <output>{wording.mixing_time(@setup)}</output>
      </span>
      <input
        type="range"
        aria-label="Mixing time"
        min="0"
        max="100"
        value={@setup.mixing_tenths}
        on.input={lab.choose(Setup { ..@setup, mixing_tenths: value })}
      />
    </label>
  </section>
  <section>
    <h2>"Pick balls to make heavier"</h2>
    <div class="balls">
      for number in 1..=ball_count { <WeightButton number={number}/> }
    </div>
    <label>
      <span>"Extra weight" <output>"+{@setup.extra_percent}%"</output></span>
      <input
        type="range"
        aria-label="Extra weight"
        min="1"
        max="100"
        value={@setup.extra_percent}
        disabled={@setup.heavy.is_empty()}
        on.input={lab.choose(Setup { ..@setup, extra_percent: value })}
      />
    </label>
  </section>
}

view WeightButton(number: Number) {
  live is_heavy = lab.chosen.heavy.has(number)

  <button
    class="plain"
    aria-label="Make ball {number} heavy"
    aria-pressed={@is_heavy}
    on.click={lab.choose(lab.chosen.with_weight(number, not @is_heavy))}
  >
    <Swatch place={lab.chosen.loading.place_of(number)} number={number} is_heavy={@is_heavy}/>
  </button>
}
