// The awards, beside what plain averaging would have given.
import browser
import icons { Icon }
import extra/data_table
import ../../src/plan { Plan }
import ./awards { AwardRow }
import ./formats
import ./round_parts { Limit }

pub view Results(plan: Plan, rows: List<AwardRow>) {
  <Chart plan={plan} rows={rows}/>
  <header>
    <h2>
      {if plan.whole_amounts { "In figures" } else { "To the cent" }}
    </h2>
    <button on.click={Files.download(File([awards.spreadsheet(plan, rows)], "awards.csv"))}>
      <Icon name={icons.download}/>"Download"
    </button>
  </header>
  <PassedOn plan={plan} rows={rows}/>
  <AwardTable plan={plan} rows={rows}/>
  <p><a href="/how-it-works">"See how the awards are worked out"</a></p>
}

view Chart(plan: Plan, rows: List<AwardRow>) {
  live longest = rows.map(row => max(max(row.award, row.average), row.own else 0)).max() else 1
  live moved = rows.sum(row => max(row.difference, 0))

  <figure class="card stack" style.--fund-length={formats.fund_length(plan)}>
    <figcaption class="row">
      <hgroup>
        <h2>"Where the fund goes"</h2>
        <p>
          if @moved == 0 {
            "Plain averaging would have given just the same."
          } else {
            "Plain averaging would have sent {formats.money(@moved, plan)} of it elsewhere."
          }
        </p>
      </hgroup>
      <div class="legend row end">
        <span><i class="award"></i>"Award"</span>
        <span><i class="average"></i>"Plain average"</span>
        if rows.any(row => row.own is not none) { <span><i class="own"></i>"Your proposal"</span> }
      </div>
    </figcaption>
    <ol>
      for row in rows { <ChartRow plan={plan} row={row} longest={@longest}/> }
    </ol>
  </figure>
}

view ChartRow(plan: Plan, row: AwardRow, longest: Int) {
  <li>
    <div class="cause">
      <strong>{row.cause}</strong>
      <p class="muted">{row.about}</p>
      <Limit plan={plan} cents={row.limit}/>
      <Note plan={plan} row={row}/>
    </div>
    <div class="bars">
      <Bar kind="award" label="Award" plan={plan} cents={row.award} longest={longest}/>
      <Bar kind="average" label="Plain average" plan={plan} cents={row.average} longest={longest}/>
      if row.own is some(cents) {
        <Bar kind="own" label="Your proposal" plan={plan} cents={cents} longest={longest}/>
      }
    </div>
  </li>
}

view Note(plan: Plan, row: AwardRow) {
  if row.note(plan) is some(note) { <p class="note">{note}</p> }
}

view Bar(kind: Literal, label: Str, plan: Plan, cents: Int, longest: Int) {
  live amount = formats.money(cents, plan)

  <div
    class="bar {kind}"
    role="img"
    aria-label="{label}: {@amount}"
    style.width="{formats.percent_of(cents, longest)}%"
  >
    <span>{@amount}</span>
  </div>
}

view PassedOn(plan: Plan, rows: List<AwardRow>) {
  live dropped = rows.filter(row => row.was_dropped())

  if @dropped.is_empty() { return }
  <p>
    <strong>
      "{formats.money(@dropped.sum(row => row.median), plan)} was passed on from {@dropped.size.with_noun("cause", "causes")}."
    </strong>
    " Causes were looked at from the smallest median up, and in a tie the one listed last came first. Those that stayed share the fund in proportion to their medians, up to any limit."
  </p>
}

// These are in pixels. The first goes with --font-size in style.css.
const cell_character_width = 8
const cell_padding = 2 * 12
const sign_width = 10           // for the + or - before a difference
const least_column_width = 120  // what data_table gives a column that has no width of its own

// A column cuts off what doesn't fit, so one that holds sums is widened if they're long.
fn sum_column_width(plan: Plan) -> data_table.Width? {
  needed = formats.fund_length(plan) * cell_character_width + sign_width + cell_padding
  if needed > least_column_width { data_table.Width(needed) } else { none }
}

view AwardTable(plan: Plan, rows: List<AwardRow>) {
  live shows_medians = rows.any(row => row.median != row.award)
  live sum_width = sum_column_width(plan)
  live columns = [
    data_table.column(
      "cause",
      "Cause",
      width: if @shows_medians { 260 } else { 340 },
      cell_class: "wrap",
    ),
    data_table.column("listed", "Listed", hidden: not @shows_medians, width: 85),
    data_table.column("median", "Median", hidden: not @shows_medians, width: @sum_width),
    data_table.column("award", "Award", width: @sum_width),
    data_table.column(
      "share",
      "Share",
      width: if @shows_medians { 85 } else { none },
      numeric: true,
      has_data: false,
    ),
    data_table.column("average", "Plain average", width: @sum_width),
    data_table.column("difference", "Difference", width: @sum_width),
    data_table.column(
      "own",
      "Your proposal",
      hidden: rows.all(row => row.own is none),
      width: @sum_width,
    ),
  ]
  live table = data_table.table(rows, row => row.cause, @columns, is_paged: false)

  <data_table.Table
    table={@table}
    label="Awards"
    class="in-pane awards"
    style.--columns-width="{data_table.total_width(@table.visible_columns)}px"
  >
    view cell(row, field) {
      {cell_text(plan, row, field)}
      if field == "cause" {
        <Limit plan={plan} cents={row.limit}/>
        <Note plan={plan} row={row}/>
      }
    }
  </data_table.Table>
  <p class="muted">"The awards total {formats.money(rows.sum(row => row.award), plan)}."</p>
}

fn cell_text(plan: Plan, row: AwardRow, field: Str) -> Text {
  match field {
    "listed" => "{row.listed}"
    "median" => formats.money(row.median, plan)
    "award" => formats.money(row.award, plan)
    "share" => formats.share(row.award, plan)
    "average" => formats.money(row.average, plan)
    "difference" if row.difference > 0 => "+{formats.money(row.difference, plan)}"
    "difference" => formats.money(row.difference, plan)
    "own" => row.own.map(cents => formats.money(cents, plan)) else ""
    else => row.cause
  }
}
