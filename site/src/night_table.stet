// The chosen nights one by one, to sort or to download.
import browser
import icons { Icon }
import viewport
import extra/data_table { column }
import widgets/menus
import ./days { Day, Span }
import ./hotels { Scope }
import ./like_nights
import ./outlook { Outlook }
import ./pace_bar { PaceBar }
import ./report { NightRow }
import ./verdict { Verdict }
import ./wording { projected_percent, signed }

// On a screen that's too narrow for every column, these come first.
const main_fields: List<Text> = ["night", "standing", "pace.projected", "empty"]

pub view NightTable(outlook: Outlook, scope: Scope, span: Span) {
  var only_behind = false
  live is_narrow = viewport.width < 1000
  live rows =
    report.rows(outlook, scope, span).filter(row => row.standing is :behind or not @only_behind)
  live columns = [
    column("night", "Night"),
    column("standing", "Pace"),
    column("pace.sold", "Sold"),
    column("pace.sold_last_year", "Last year then"),
    column("gap", "Gap"),
    column("still_to_come", "To come"),
    column("pace.projected", "Projected"),
    column("pace.final_last_year", "Last year’s end"),
    column("empty", "Left empty"),
  ].sorted_by(it => @is_narrow and not main_fields.has(it.field))
  live table = data_table.table(@rows, row => "{row.night}", @columns, default_sort: "night")

  fn download() {
    Files.download(File([report.as_csv(@table.matching_rows(), scope)], "booking-pace.csv"))
  }

  <section class="panel night-table">
    <header>
      <h2>"Night by night"</h2>
      <p class="hint">{wording.scope(scope)}</p>
      <label>
        <input type="checkbox" role="switch" checked={edit @only_behind}/>"Only nights behind"
      </label>
      <button class="small" disabled={@rows.is_empty()} on.click={download()}>
        <Icon name={icons.download}/>"Download CSV"
      </button>
    </header>
    <data_table.Table
      table={@table}
      label="Night by night"
      empty="None of these nights is behind."
      cards={false}
      class="pin-first"
    >
      view cell(row, field) {
        match field {
          "night" => <Night outlook={outlook} scope={scope} night={row.night.day_number()}/>
          "standing" => <Verdict pace={row.pace}/>
          "gap" => <span class="toned {row.standing.name}">{signed(row.gap)}</span>
          "still_to_come" => "{signed(row.still_to_come)}"
          "pace.projected" => <Projection row={row}/>
          else => "{@table.cell_text(row, field)}"
        }
      }
    </data_table.Table>
    <data_table.Footer table={@table}/>
  </section>
}

// A marked night is a button, so that a finger or the keys can ask why.
view Night(outlook: Outlook, scope: Scope, night: Day) {
  live reasons = wording.swaps(like_nights.swaps(outlook.aside, scope, night))

  if @reasons.is_empty() {
    {wording.night(night)}
  } else {
    <menus.Popover
      class="plain swapped"
      aria-label="{wording.night(night)}, compared with another week"
      data-tip={@reasons.join(" ")}
      popup_label="What it’s compared with"
    >
      view label() { {wording.night(night)} }
      for reason in @reasons { <p class="reason">{reason}</p> }
    </menus.Popover>
  }
}

view Projection(row: NightRow) {
  <div class="projection">
    <PaceBar pace={row.pace} scale={row.pace.available}/>
    <span class="muted">"{projected_percent(row.pace)}%"</span>
    <strong>"{row.pace.projected}"</strong>
  </div>
}
