// Explains the method with a made-up round, which is counted by the same code as a real one.
import ../../share/averages
import ../../share/grants
import ../../share/money { Cents }
import ../../share/phantoms { Height }
import ../../share/poll { Division, Poll, fewest_proposals }
import ../../share/terms { Terms }
import ./ladder_picture { LadderPicture, dollars }
import ./layout { Shell }

const fund = 1000_00
const causes: List<Text> = ["Food bank", "Shelter", "Choir"]

// The reader's proposal is the last. What they don't give the choir is split between the others.
fn example(for_choir: Cents) -> Poll {
  half = Cents((fund - for_choir) / 2)
  proposals: List<Division> = [
    [500_00, 400_00, 100_00],
    [600_00, 300_00, 100_00],
    [400_00, 450_00, 150_00],
    [450_00, 500_00, 50_00],
    [half, half, for_choir],
  ]

  Poll { fund, cause_count: causes.size, proposals }
}

view MethodScreen() at "/how-it-works" in Shell {
  <title>"How it works · Giving Split"</title>
  <hgroup>
    <h1>"How the fund is divided"</h1>
    <p>
      "By medians, so that an extreme proposal has little pull. The method is called moving phantoms."
    </p>
  </hgroup>
  <div class="columns steps">
    <Step title="1. Everyone proposes">
      "Each member privately divides the whole fund. Each cause's middle amount, its median, would be fair, but those seldom add up to the fund."
    </Step>
    <Step title="2. Phantoms join in">
      "So we add imaginary proposals, one more than there are real ones, evenly spaced like the rungs of a ladder. It starts below ground, where a rung counts as zero."
    </Step>
    <Step title="3. The ladder rises">
      "The phantoms slide upward together, and the medians rise with them. They stop as soon as the medians total the fund. Unless one is too small to use, those are the awards."
    </Step>
  </div>
  <Playground/>
  <SmallGrants/>
  <WorkedExample/>
  <hgroup>
    <h2>"Whole amounts"</h2>
    <p>
      "If the board asks for whole amounts, proposals can't have cents, and every award is then rounded down to whole dollars, or units of the round's currency. The odd dollars go one each to the causes that came nearest to another, in a tie to the one listed first, so no award moves by as much as a dollar."
    </p>
  </hgroup>
  <h2>"What you can count on"</h2>
  <ul>
    <li>
      "Exaggerating can't bring the medians, taken together, any closer to what you really want, and no median is more than someone proposed. Those promises stop at the medians: passing money on or rounding can lift an award above what anyone proposed, and may reward a bluff."
    </li>
    <li>"When nothing is dropped or rounded, the awards are the medians."</li>
    <li>
      "No award is above its cause's limit. None is between nothing and the smallest grant, unless the other funded causes couldn't take the whole fund."
    </li>
    <li>
      "The awards total the fund to the cent, and a cause that everyone gave nothing gets nothing."
    </li>
    <li>"If everyone sends the same division, that is the result, and it's never rounded."</li>
    <li>"No screen shows your proposal to anyone else, and only your latest one counts."</li>
    <li>
      "A result takes at least {fewest_proposals} proposals. An award may still equal an amount that you proposed."
    </li>
  </ul>
}

view Step(title: Str, children: view()) { <div><h2>{title}</h2><p>children()</p></div> }

view SmallGrants() {
  <hgroup>
    <h2>"Limits, and a smallest grant"</h2>
    <p>
      "The board may give a cause a limit, and the round a smallest grant. Each amount that you propose is then nothing, or from the smallest grant up to the limit. A median can still come out smaller, so the count goes on."
    </p>
  </hgroup>
  <div class="columns steps">
    <Step title="4. The fund is shared">
      "The causes with a median above nothing are in, and the rest get nothing. Those that are in share the fund in proportion to their medians. One that would pass its limit stops there, and the others share the excess in the same way."
    </Step>
    <Step title="5. Small shares are dropped">
      "Each cause that's in is looked at once, from the smallest median up, and in a tie the one listed last comes first. It's dropped if its exact share is under the smallest grant, unless the others that are still in couldn't take the whole fund within their limits."
    </Step>
    <Step title="6. The money is passed on">
      "After each drop, the shares are worked out afresh. The last shares are the awards. An odd cent goes to the cause that came nearest to it, and in a tie to the one listed first."
    </Step>
  </div>
}

view WorkedExample() {
  live proposals = List<Division>.filled(3, [400_00, 300_00, 300_00, 0])
    + List<Division>.filled(2, [400_00, 300_00, 0, 300_00])
  live medians = phantoms.final_medians(Poll { fund, cause_count: 4, proposals: @proposals })
  live awarded = grants.awards(Terms(1000, 300, [400, 400, none, none]), @medians)

  <div class="card stack worked">
    <h2>"A worked example"</h2>
    <p>
      "The fund is $1,000 and the smallest grant is $300. The food bank and the shelter each have a limit of $400. All five members give the food bank $400 and the shelter $300. Three give the other $300 to the choir, and two to the orchard."
    </p>
    <ol>
      <li>"The medians are {by_cause(@medians)}. All four are in."</li>
      <li>
        "The orchard has the smallest median, and its share is under $300. The others can take the whole fund, so it's dropped, and its $50 is passed on."
      </li>
      <li>
        "The food bank's share would now be 400/950 of the fund, or $421.05, so it stops at its limit. The shelter and the choir share the other $600, in the proportion 300 to 250."
      </li>
      <li>
        "The choir is next, and its share is under $300 too. But the food bank and the shelter could take only $800, so it stays. Their own shares are large enough."
      </li>
      <li>"The awards are {by_cause(@awarded)}."</li>
    </ol>
  </div>
}

fn by_cause(amounts: Division) -> Text {
  [food_bank, shelter, choir, orchard] =
    amounts.map(cents => dollars(cents)) else panic("there are four")
  "{food_bank} for the food bank, {shelter} for the shelter, {choir} for the choir and {orchard} for the orchard"
}

view Playground() {
  var choir_dollars = 1000

  // This is where the reader has put the top phantom. Until they move it, it's where it would stop.
  var held_dollars: Int? = none

  live counted = example(Cents(@choir_dollars * 100))
  live steps_per_dollar = 100 * @counted.proposals.size
  live height = @held_dollars.map(held => Height(held * @steps_per_dollar))
    else phantoms.last_step(@counted).height
  live medians = if @held_dollars is none {
    phantoms.final_medians(@counted)
  } else {
    phantoms.medians(@counted, @height)
  }

  <div class="card playground">
    <LadderPicture
      counted={@counted}
      causes={causes}
      rungs={phantoms.phantoms(@counted, @height)}
      medians={@medians}
    />
    <div class="stack">
      <hgroup>
        <h2>"Try it"</h2><p>"You and four made-up members are dividing {dollars(fund)}."</p>
      </hgroup>
      <label>
        "You give the choir {dollars(@choir_dollars * 100)}"
        <input
          type="range"
          aria-label="Your amount for the choir"
          max="1000"
          step="10"
          value={edit @choir_dollars}
        />
      </label>
      <label>
        "Slide the phantoms"
        <input
          type="range"
          max="1000"
          value={Int(@height / @steps_per_dollar)}
          on.input={@held_dollars = value}
        />
      </label>
      <div class="row">
        <Total cents={@medians.sum()}/>
        <button class="end" disabled={@held_dollars is none} on.click={@held_dollars = none}>
          "Stop at the fund"
        </button>
      </div>
      <Comparison counted={@counted}/>
    </div>
  </div>
}

view Total(cents: Int) {
  <strong role="status" class={if cents == fund { "success" } else { "warning" }}>
    "The medians total {dollars(cents)}: "
    if cents < fund { "too little" } else if cents > fund { "too much" } else { "just right" }
  </strong>
}

view Comparison(counted: Poll) {
  <dl class="stats">
    <div><dt>"The choir's award"</dt><dd>{dollars(phantoms.final_medians(counted)[2])}</dd></div>
    <div><dt>"By plain averaging"</dt><dd>{dollars(averages.averages(counted)[2])}</dd></div>
  </dl>
}
