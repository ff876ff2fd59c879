// How a study is going, or how it went.
import ./lab
import ./results
import ./study { Study }

pub view ResultsPanel(shown: Study) {
  <section id="results" aria-label="Results" tabindex="-1">
    <header>
      <hgroup>
        <h2>"Study {shown.number}"</h2>
        <p role="status">{results.progress(shown)}</p>
      </hgroup>
      if lab.is_studying {
        <button class="primary small" on.click={lab.stop_study()}>"Stop"</button>
      }
    </header>
  </section>
}
