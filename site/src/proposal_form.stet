// Where a member divides the fund.
import calls
import editing { Draft }
import form_state
import icons { Icon }
import locale
import router
import widgets/dialog
import widgets/toasts
import ../../share/entries { Entries }
import ../../share/money { Amount, Cents }
import ../../share/poll { Division }
import ../../share/rounding
import ../../share/shares { Shares }
import ../../share/terms { Misfit, Terms }
import ../../src/plan { Plan }
import ../../src/proposals { OwnProposal }
import ./formats
import ./round_parts { CauseText }
import ./slider

pub view ProposalForm(id: Text, plan: Plan, sent: OwnProposal?, times_sent: Int) {
  var draft = Draft.of(entries.of(sent?.division, plan.causes.size))
  live typed: Division = @draft.map(cents_in)
  live left = plan.fund.units - @typed.sum()
  live is_sent = sent?.division == @typed
  live allowed = terms_of(plan)
  live misfits = List.filled_by(@typed.size, at => @allowed.misfit(at, @typed[at]))
  live needs_scaling = @left != 0 or @misfits.any(it => it is some(:has_cents | :over_limit))

  // A proposal that's in needs no mending, even if an earlier release took it with cents.
  live marks = @misfits.map(misfit => if @is_sent { none } else { misfit })
  live first_marked = @marks.find_where(it => it is not none).map(at => plan.causes[at].name)

  // The first cause whose entry isn't an amount. While there is one, there's no total to go by.
  live mistyped = @draft.find_where(is_mistyped).map(at => plan.causes[at].name)

  task ask_first {
    run while form_state.is_dirty("proposal")

    await router.ask_before_leaving("Leave without sending your amounts?")
  }

  if sent is some(proposal) { <Receipt id={id} sent={proposal}/> }

  // What's typed is kept off the device, which may be one that members share.
  <form
    id="proposal"
    class="card"
    style.--fund-length={formats.fund_length(plan)}
    edits={edit @draft}
    key={id}
    data-never-store=""
    data-validate-on-blur=""
    on.submit={
      // allow(unchecked-edit): The form itself asks, if a refresh has brought other amounts.
      await Server.proposals.send(id, calls.Seen.of(times_sent), form)
      toasts.show("Your proposal is in. Thank you!", kind: :success)
    }
  >
    <div class="row">
      <hgroup>
        <h2>"How would you divide it?"</h2>
        <p>"Nobody else is shown your proposal, though an award may equal an amount in it."</p>
        if @allowed.whole_amounts { <p>"Use whole amounts, with no cents."</p> }
        if plan.smallest_grant is some(smallest) {
          <p>"Give each cause nothing, or at least {formats.money(smallest.units, plan)}."</p>
        }
      </hgroup>
      <Aids
        draft={edit @draft}
        allowed={@allowed}
        can_scale={@mistyped is none and @needs_scaling and @typed.sum() > 0}
      />
    </div>
    <div>
      for at in 0..plan.causes.size {
        // allow(old-index): An open round's causes never move.
        <EntryRow
          plan={plan}
          entry={edit @draft[at]}
          left={@left}
          allowed={@allowed}
          at={at}
          mark={@marks[at]}
        />
      }
    </div>
    <div class="tally">
      <Balance
        plan={plan}
        left={@left}
        is_sent={@is_sent}
        mistyped={@mistyped}
        marked={@first_marked}
      />

      // If an entry is mistyped, a press sends nothing, and has its field say what's wrong.
      <button
        class="primary"
        disabled={@mistyped is none and (@left != 0 or @first_marked is not none or @is_sent)}
      >
        if sent is none { "Send my proposal" } else { "Replace my proposal" }
      </button>
    </div>
  </form>
}

// This has to match `Plan.terms`. The page gets the types in src/ but can't call its code, and Plan
// can't move to share/, since the unsaved forms on the board's devices name its file.
fn terms_of(plan: Plan) -> Terms {
  Terms(
    plan.fund,
    plan.smallest_grant,
    plan.causes.map(cause => cause.limit),
    whole_amounts: plan.whole_amounts,
  )
}

fn cents_in(entry: Draft<Amount?>) -> Cents { Cents(entry.value()?.units else 0) }

fn is_mistyped(entry: Draft<Amount?>) -> Bool {
  entry.value() is none and not entry.text().is_blank()
}

// The buttons that fill in every amount at once.
view Aids(edit draft: Draft<Entries>, allowed: Terms, can_scale: Bool) {
  live cause_count = allowed.limits.size

  fn divide_by(weights: Division) {
    divided = rounding.round_division(allowed, Shares(allowed, weights).to_the_cent())
    for at, share in divided { @draft[at].set(entries.amount(share)) }
  }

  <div class="row end">
    <button type="button" on.click={divide_by(List.filled(@cause_count, 1))}>"Split evenly"</button>
    <button
      type="button"
      data-tip="Keep your proportions, and make them add up to the fund"
      disabled={not can_scale}
      on.click={divide_by(@draft.map(cents_in))}
    >
      "Scale to fit"
    </button>
    <button type="button" on.click={@draft.set(entries.of(none, @cause_count))}>"Clear"</button>
  </div>
}

view EntryRow(
  plan: Plan,
  edit entry: Draft<Amount?>,
  left: Int,
  allowed: Terms,
  at: Size,
  mark: Misfit?,
) {
  live cause = plan.causes[at]
  live cents = cents_in(@entry)

  <div class="entry">
    <CauseText plan={plan} cause={@cause}/>
    <Slider
      label="Percent for {@cause.name}"
      allowed={allowed}
      at={at}
      cents={@cents}
      left={left}
      on.slide={@entry.set(entries.amount(value))}
    />
    <span class="share muted number">{formats.share(@cents, plan)}</span>
    <div class="field">
      <label class="input">
        <span class="muted">{plan.currency.code}</span>
        <input
          aria-label="Amount for {@cause.name}"
          inputmode="decimal"
          placeholder="0.00"
          autocomplete="off"
          aria-invalid={if mark is not none { "true" }}
          aria-describedby={if mark is not none { "misfit-{at}" }}
          value={edit @entry}
        />
      </label>
    </div>
    if mark is some(misfit) {
      <small id="misfit-{at}" class="field-error misfit">{advice(misfit, plan, allowed, at)}</small>
    }
  </div>
}

fn advice(misfit: Misfit, plan: Plan, allowed: Terms, cause: Size) -> Text {
  match misfit {
    :has_cents => "Give a whole amount, with no cents."
    :over_limit => "Give at most {formats.money(allowed.limits[cause], plan)}."
    :under_smallest_grant =>
      "Give nothing, or at least {formats.money(allowed.smallest_grant, plan)}."
  }
}

view Slider(label: Str, allowed: Terms, at: Size, cents: Cents, left: Int, on.slide: Cents) {
  var slid_to = 0

  <input
    type="range"
    aria-label={label}
    min="0"
    max="100"
    value={slider.position(allowed, cents, @slid_to)}
    on.input={
      @slid_to = value
      on.slide(slider.amount_at(allowed, at, value, cents + max(left, 0)))
    }
  />
}

view Balance(plan: Plan, left: Int, is_sent: Bool, mistyped: Text?, marked: Text?) {
  live is_wrong = mistyped is not none or left < 0 or (left == 0 and marked is not none)

  <div class="balance">
    <p role="status" class={if @is_wrong { "danger" } else if left == 0 { "success" }}>
      if mistyped is some(name) {
        "Check the amount for {name}"
      } else if left > 0 {
        "{formats.money(left, plan)} left to give"
      } else if left < 0 {
        "{formats.money(-left, plan)} too much"
      } else if marked is some(name) {
        "Check the amount for {name}"
      } else if is_sent {
        "This is the proposal that counts"
      } else {
        "It all adds up, but it isn't sent yet"
      }
    </p>
    <div class="track">
      <div
        class.over={left < 0}
        style.width="{formats.percent_of(plan.fund.units - max(left, 0), plan.fund.units)}%"
      ></div>
    </div>
  </div>
}

view Receipt(id: Text, sent: OwnProposal) {
  live decision = calls.deciding_on(sent)

  fn withdraw() {
    detail = "You'll have no say in this round unless you send another."
    if await dialog.confirm("Withdraw your proposal?", detail, accept: "Withdraw it") {
      await Server.proposals.withdraw(id, @decision.seen)
    }
  }

  <div class="alert success receipt">
    <Icon name={icons.circle_check}/>
    <p>
      "You sent your proposal on {locale.date_time(sent.sent_at)}. You can replace it until the round closes."
    </p>
    <button class="link" on.click={await withdraw()}>"Withdraw"</button>
  </div>
}
