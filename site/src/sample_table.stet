// The samples that have been promised for a want.
import browser
import icons { Icon }
import locale
import extra/data_table { column }
import ../../src/sample_sheet
import ../../src/wants { WantDetail }
import ./check_in { ReceiveAll, VerdictButtons }
import ./promise_parts { StatusBadge, VerdictGiven }

pub view Samples(detail: WantDetail) {
  live columns = [
    column("tag", "Tree"),
    column("status", "Status", cell_class: "card-top"),
    column("day", "Day"),
    column("climber", "Climber"),
    column("note", "Note", sortable: false, cell_class: "wrap"),
    column("verdict", "Verdict", cell_class: "wrap"),
  ]
  live table = data_table.table(detail.samples, sample => sample.id, @columns, default_sort: "day")

  action download() {
    skip if running

    sheet = await Server.sample_sheet.of_want(detail.want.id)
    Files.download(File([sheet], "{detail.want.terms.sample}.csv"))
  }

  <section id="samples">
    <header>
      <h2>"Samples"</h2>
      if not detail.samples.is_empty() {
        <button class="ghost actions" on.click={download()}>
          <Icon name={icons.download}/>"Download CSV"
        </button>
      }
    </header>
    if detail.want.is_mine { <ReceiveAll samples={detail.samples}/> }
    <data_table.Table table={@table} label="Samples" empty="Nobody has promised a sample yet.">
      view cell(sample, field) {
        match field {
          "tag" => <a class="row-link" href="/climbs/{sample.climb_id}">
            <span class="tag">{sample.tag}</span>
          </a>
          "status" => <StatusBadge
            status={sample.status}
            has_verdict={sample.verdict is not none}
            is_past={sample.day < detail.today}
          />
          "day" => "{locale.date(sample.day)}"
          "note" => {
            {sample.note}
            for warning in sample.warnings { <div class="warning">{warning}</div> }
          }
          "verdict" => {
            if sample.verdict is some(verdict) {
              <VerdictGiven verdict={verdict} bench_note={sample.bench_note}/>
            }
            if detail.want.is_mine { <VerdictButtons key={sample.id} sample={sample}/> }
          }
          else => "{@table.cell_text(sample, field)}"
        }
      }
    </data_table.Table>
    if detail.samples.size > 10 { <data_table.Footer table={@table}/> }
  </section>
}
