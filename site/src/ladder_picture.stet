// Draws the made-up round, with a column for each cause and a line for each phantom.
import locale
import ../../share/money { Cents, Money }
import ../../share/poll { Division, Poll }

pub fn dollars(cents: Int) -> Text {
  locale.money(Money.units(cents), "USD", decimals: if cents % 100 == 0 { 0 } else { 2 })
}

// These are in the picture's own units.
const ground = 260.0
const plot_height = 250.0
const column_width = 76

fn y_of(cents: Int, counted: Poll) -> F64 { ground - plot_height * F64(cents) / F64(counted.fund) }

pub view LadderPicture(counted: Poll, causes: List<Text>, rungs: List<Cents>, medians: Division) {
  <figure>
    <svg
      viewBox="0 0 360 300"
      role="img"
      aria-label="Each cause's proposals and median, among the phantoms"
    >
      for cents in [0, counted.fund / 2, counted.fund] {
        <text class="scale" x="40" y={y_of(cents, counted) + 4.0}>{dollars(cents)}</text>
      }
      for cause, name in causes key cause {
        <Column counted={counted} cause={cause} name={name} median={medians[cause]}/>
      }
      for rung, cents in rungs key rung {
        <line class="phantom" x1="46" x2="358" y1={y_of(cents, counted)} y2={y_of(cents, counted)}/>
      }
    </svg>
    <figcaption class="row muted">
      <span><b class="other">"●"</b>" Others"</span>
      <span><b class="own">"●"</b>" You"</span>
      <span><b class="rung">"- -"</b>" Phantoms"</span>
      <span><b class="middle">"▬"</b>" Median"</span>
    </figcaption>
  </figure>
}

view Column(counted: Poll, cause: Size, name: Str, median: Int) {
  live center = 100 + 102 * cause
  live left = @center - column_width / 2
  live top = y_of(median, counted)

  <rect x={@left} y={@top} width={column_width} height={ground - @top}/>
  <line class="median" x1={@left} x2={@left + column_width} y1={@top} y2={@top}/>
  for member, proposal in counted.proposals key member {
    is_own = member == counted.proposals.size - 1
    <circle
      class={if is_own { "own" } else { "other" }}
      cx={@left + 10 + 14 * member}
      cy={y_of(proposal[cause], counted)}
      r="4.5"
    />
  }
  <text x={@center} y="278">{name}</text>
  <text class="amount" x={@center} y="295">{dollars(median)}</text>
}
