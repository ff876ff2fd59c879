// What the test says so far, and a bar for each of its ten looks.
import icons { Icon }
import widgets/dialog
import ./tally { Tally }
import ./trial { Trial }
import ./wording

pub view VerdictPanel(tested: Trial, runs: Int, empty_runs: Int) {
  var is_explaining = false
  live verdict = tested.verdict()

  <section
    class="verdict"
    class.biased={@verdict is :biased(_)}
    class.passing={@verdict is :nothing_yet(_) | :nothing_found(_)}
    aria-label="Verdict"
  >
    <header>
      <h2 role="status">{wording.headline(tested)}</h2>
      <button
        class="ghost icon small"
        aria-label="How the test works"
        data-tip="How the test works"
        on.click={@is_explaining = true}
      >
        <Icon name={icons.info}/>
      </button>
    </header>
    <p class="explanation">{wording.explanation(tested)}</p>
    if empty_runs > 0 {
      <p class="empty-runs">
        "No ball found the tube in {empty_runs.with_commas()} of {runs.with_noun("run", "runs")}."
      </p>
    }
    <div class="ladder">
      <span class="limit">"limit {wording.limit()}"</span>
      <ol aria-label="Chi-square at each look">
        for at, draws in trial.plan key draws {
          <Look draws={draws} look={tested.looks.get(at)} is_next={tested.next_look() == draws}/>
        }
      </ol>
    </div>
  </section>
  if @is_explaining { <Method on.close={@is_explaining = false}/> }
}

view Look(draws: Int, look: read Tally?, is_next: Bool) {
  <li class.next={is_next} class.failed={look?.is_too_uneven() == true}>
    <div class="bar">
      if look is some(seen) {
        <b style.height="{bar_percent(seen)}%">{wording.bar_figure(seen)}</b>
      }
    </div>
    <small>{wording.look_label(draws)}</small>
  </li>
}

// The style sheet draws the limit 70% of the way up, and a bar stops at the top.
fn bar_percent(look: Tally) -> F64 {
  min(70.0 * look.chi_square() * 1000.0 / F64(tally.limit_in_thousandths), 100.0)
}

view Method(on.close) {
  <dialog.Dialog aria-label="How the test works" on.close={on.close()}>
    <div class="stack">
      <h2>"How the test works"</h2>
      <p>
        "In a fair raffle, each ball has one chance in 20. Chi-square adds up how far the balls' wins are from "
        "equal shares. Luck alone makes it about 19."
      </p>
      <p>
        "Checking after every draw would accuse a fair machine sooner or later. So the test was fixed in advance: "
        "it looks ten times, from 200 draws to 10,000, and reports bias only if chi-square is then over "
        "{wording.limit()}."
      </p>
      <p>
        "Luck does that once in 200 looks, so up to one fair experiment in 20 is still accused. Even in a fair one, "
        "expect about one pile in the chart to lie outside the band. So balls are only named once a look has failed."
      </p>
      <p>
        "Any change to the machine starts a new experiment. The copies differ only in a tiny nudge to each ball "
        "at the start, and a run in which no ball finds the tube isn't a draw."
      </p>
      <button class="primary" on.click={on.close()}>"Close"</button>
    </div>
  </dialog.Dialog>
}
