// Explains the method with a made-up round, which is counted by the same code as a real one.
import ../../share/averages
import ../../share/money { Cents }
import ../../share/phantoms { Height }
import ../../share/poll { Division, Poll, fewest_proposals }
import ./ladder_picture { LadderPicture, dollars }
import ./layout { Shell }

const fund = 1000_00
const causes: List<Text> = ["Food bank", "Shelter", "Choir"]

// The reader's proposal is the last. What they don't give the choir is split between the others.
fn example(for_choir: Cents) -> Poll {
  half = Cents((fund - for_choir) / 2)
  proposals: List<Division> = [
    [500_00, 400_00, 100_00],
    [600_00, 300_00, 100_00],
    [400_00, 450_00, 150_00],
    [450_00, 500_00, 50_00],
    [half, half, for_choir],
  ]

  Poll { fund, cause_count: causes.size, proposals }
}

view MethodScreen() at "/how-it-works" in Shell {
  <title>"How it works · Giving Split"</title>
  <hgroup>
    <h1>"How the fund is divided"</h1>
    <p>
      "By medians, so that an extreme proposal has little pull. The method is called moving phantoms."
    </p>
  </hgroup>
  <div class="columns steps">
    <Step title="1. Everyone proposes">
      "Each member privately divides the whole fund. Each cause's middle amount, its median, would be fair, but those seldom add up to the fund."
    </Step>
    <Step title="2. Phantoms join in">
      "So we add imaginary proposals, one more than there are real ones, evenly spaced like the rungs of a ladder. It starts below ground, where a rung counts as zero."
    </Step>
    <Step title="3. The ladder rises">
      "The phantoms slide upward together, and the medians rise with them. They stop as soon as the medians total the fund, and those are the awards."
    </Step>
  </div>
  <Playground/>
  <h2>"What you can count on"</h2>
  <ul>
    <li>
      "Propose what you really want. Exaggerating can't bring the awards, taken together, any closer to it."
    </li>
    <li>
      "The awards total the fund to the cent, and a cause that everyone gave nothing gets nothing."
    </li>
    <li>"If everyone sends the same division, that is the result."</li>
    <li>"No screen shows your proposal to anyone else, and only your latest one counts."</li>
    <li>
      "A result takes at least {fewest_proposals} proposals. An award may still equal an amount that you proposed."
    </li>
  </ul>
}

view Step(title: Str, children: view()) { <div><h2>{title}</h2><p>children()</p></div> }

view Playground() {
  var choir_dollars = 1000

  // This is where the reader has put the top phantom. Until they move it, it's where it would stop.
  var held_dollars: Int? = none

  live counted = example(Cents(@choir_dollars * 100))
  live steps_per_dollar = 100 * @counted.proposals.size
  live height = @held_dollars.map(held => Height(held * @steps_per_dollar))
    else phantoms.last_step(@counted).height
  live medians = if @held_dollars is none {
    phantoms.final_medians(@counted)
  } else {
    phantoms.medians(@counted, @height)
  }

  <div class="card playground">
    <LadderPicture
      counted={@counted}
      causes={causes}
      rungs={phantoms.phantoms(@counted, @height)}
      medians={@medians}
    />
    <div class="stack">
      <hgroup>
        <h2>"Try it"</h2><p>"You and four made-up members are dividing {dollars(fund)}."</p>
      </hgroup>
      <label>
        "You give the choir {dollars(@choir_dollars * 100)}"
        <input
          type="range"
          aria-label="Your amount for the choir"
          max="1000"
          step="10"
          value={edit @choir_dollars}
        />
      </label>
      <label>
        "Slide the phantoms"
        <input
          type="range"
          max="1000"
          value={Int(@height / @steps_per_dollar)}
          on.input={@held_dollars = value}
        />
      </label>
      <div class="row">
        <Total cents={@medians.sum()}/>
        <button class="end" disabled={@held_dollars is none} on.click={@held_dollars = none}>
          "Stop at the fund"
        </button>
      </div>
      <Comparison counted={@counted}/>
    </div>
  </div>
}

view Total(cents: Int) {
  <strong role="status" class={if cents == fund { "success" } else { "warning" }}>
    "The medians total {dollars(cents)}: "
    if cents < fund { "too little" } else if cents > fund { "too much" } else { "just right" }
  </strong>
}

view Comparison(counted: Poll) {
  <dl class="stats">
    <div><dt>"The choir's award"</dt><dd>{dollars(phantoms.final_medians(counted)[2])}</dd></div>
    <div><dt>"By plain averaging"</dt><dd>{dollars(averages.averages(counted)[2])}</dd></div>
  </dl>
}
