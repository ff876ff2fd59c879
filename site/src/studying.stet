// The controls for planning a study.
import icons { Icon }
import ./lab
import ./notebook
import ./planning { letter }
import ./setup { Setup }
import ./watching

pub view Studying() {
  <section>
    <AddMachine/>
    <Machines/>
  </section>
  <section>
    <div class="launch">
      "Repeats"
      <div class="segmented" role="group" aria-label="Repeats of each machine">
        for count in planning.repeat_counts {
          <button
            class="small"
            aria-label="{count} repeats"
            aria-pressed={lab.plan.repeats == count}
            on.click={lab.plan_repeats(count)}
          >
            "{count}"
          </button>
        }
      </div>
      <button class="primary small" disabled={lab.plan.machines.is_empty()} on.click={start()}>
        "Start"
      </button>
    </div>
    if watching.are_results_hidden { <ShowButton/> }
  </section>
}

view ShowButton() {
  claim lab.begin_next never called and lab.save never called

  <button class="small" on.click={go_to_results()}>"Show results"</button>
}

fn start() {
  lab.start_study()
  go_to_results()
}

// On a phone the stage is far above these controls.
fn go_to_results() {
  watching.show_results()
  Window.focus("results")
  Window.scroll_to("hall")
}

view AddMachine() {
  // The reason is shown only for as long as it holds.
  var refused: Setup? = none
  live refusal = if @refused == lab.chosen { lab.plan.refusal(lab.chosen) } else { none }

  <button class="small" on.click={@refused = if lab.add_to_plan() { none } else { lab.chosen }}>
    <Icon name={icons.plus}/>"Add this machine"
  </button>
  <p class="refusal" role="status">
    match @refusal {
      some(:already_in(position)) => "This machine is already in the plan, as {letter(position)}."
      some(:full) => "A plan holds at most {planning.max_machines} machines."
      none => {}
    }
  </p>
}

view Machines() {
  if lab.plan.machines.is_empty() {
    <p>
      "One try can rank machines wrongly, so a study repeats the experiment. "
      "Pick a lesson or make your own machine, and add it. You can compare up to four."
    </p>
  }
  <ol class="plan" aria-label="Plan" tabindex="-1">
    for position, setup in lab.plan.machines key position {
      <li>
        <b>{letter(position)}</b>
        <span>{notebook.describe(setup)}</span>
        <button
          class="ghost icon small"
          aria-label="Remove {letter(position)}"
          on.click={lab.remove_from_plan(position)}
        >
          <Icon name={icons.x}/>
        </button>
      </li>
    }
  </ol>
}
