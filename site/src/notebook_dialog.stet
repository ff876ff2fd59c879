// A table of the experiments so far, for comparing how many draws each took to catch.
import extra/data_table { column }
import widgets/dialog
import ./notebook { Entry }

pub view NotebookDialog(entries: List<Entry>, on.close) {
  live has_repeats = entries.any(entry => entry.mark != "")
  live columns = [
    column("number", "No.", width: 64, numeric: true),
    column("mixing", "Mixing", width: 136),
    column("heavy", "Heavy balls", width: 140, cell_class: "wrap"),
    column("build", "Build", width: 136, cell_class: "wrap"),
    column("mark", "Study", hidden: not @has_repeats, width: 112, cell_class: "wrap"),
    column("draws", "Draws", width: 96, numeric: true),
    column("caught_at", "Verdict", width: 224),
  ]
  live table = data_table.table(entries, entry => "{entry.number}", @columns, is_paged: false)

  <dialog.Dialog class="notebook" aria-label="Notebook" on.close={on.close()}>
    <div class="stack">
      <h2>"Notebook"</h2>
      <data_table.Table
        table={@table}
        label="Experiments"
        empty="An experiment is written down here once it has 200 draws."
        style.max-height="55vh"
      >
        view cell(entry, field) {
          match field {
            "draws" => "{entry.draws.with_commas()}"
            "caught_at" => "{entry.verdict}"
            else => "{@table.cell_text(entry, field)}"
          }
        }
      </data_table.Table>
      <p class="muted">
        "Run a fair machine often enough, and one of these will report bias by luck."
      </p>
      <button class="primary" on.click={on.close()}>"Close"</button>
    </div>
  </dialog.Dialog>
}
