// How a study is going, or how it went.
import browser
import ./lab
import ./notebook
import ./planning { Position, letter }
import ./results { Column }
import ./spreadsheet
import ./study { Study }
import ./watching
import ./wording

pub view ResultsPanel(shown: Study) {
  <section id="results" aria-label="Results" tabindex="-1">
    <header>
      <hgroup>
        <h2>"Study {shown.number}"</h2>
        <p role="status">{results.progress(shown)}</p>
      </hgroup>
      if lab.is_studying {
        <button class="primary small" on.click={lab.stop_study()}>"Stop"</button>
      } else {
        <HideButton/>
      }
      <button class="small" on.click={download(shown)}>"Download CSV"</button>
    </header>
    <div class="plot" class.crowded={shown.plan.repeats > 5}>
      // Each pile of dots names its own column to a screen reader.
      <div class="axis" aria-hidden="true">
        <span class="looks">"Caught at this many draws"</span>
        for at, column in results.columns key at { <small>{heading(column)}</small> }
      </div>
      <ol aria-label="Machines">
        for machine in 0..shown.plan.machines.size { <Row shown={shown} machine={machine}/> }
      </ol>
    </div>
    <p class="luck">"Luck alone catches a fair machine in up to one repeat in 20."</p>
  </section>
}

view HideButton() {
  claim lab.begin_next never called and lab.save never called

  <button class="small" on.click={watching.hide_results()}>"Hide results"</button>
}

fn download(shown: Study) {
  Files.download(
    Files.from_bytes("study-{shown.number}.csv", "text/csv", spreadsheet.csv_of(shown))
  )
}

view Row(shown: Study, machine: Position) {
  live endings = shown.endings_of(machine)

  <li>
    <p class="machine">
      <b>{letter(machine)}</b>" {notebook.describe(shown.plan.machines[machine])}"
    </p>
    <div class="piles">
      for at, column in results.columns key at {
        <Pile column={column} dots={results.dots_under(column, @endings)}/>
      }
    </div>
    if results.summary(shown, machine) is some(words) {
      <p class="summary"><b>{words.how_often}</b><span>{words.how_soon}</span></p>
    }
  </li>
}

view Pile(column: Column, dots: Size) {
  <div class="pile" class.caught={column is :look(_)} class.passed={column is :not_caught}>
    if dots > 0 {
      <span role="img" aria-label="{spoken(column)}: {dots.with_noun("repeat", "repeats")}">
        for dot in 0..dots key dot { <i></i> }
      </span>
    }
  </div>
}

fn heading(column: Column) -> Text {
  match column {
    :look(draws) => wording.look_label(draws)
    :not_caught => "Not caught"
    :too_few_draws => "Too few draws"
  }
}

fn spoken(column: Column) -> Text {
  if column is :look(draws) { "Caught at {draws.with_commas()} draws" } else { heading(column) }
}
