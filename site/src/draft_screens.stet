// The board's form for a round's fund and causes. Each screen has its own <form> tag, since that
// and Autosave have to be in the view that declares the draft. One draft of a `Plan?` could serve
// both, but it would no longer match the unsaved new rounds that are kept on the board's devices.
import drafts as unsaved { Autosave }
import editing { Draft }
import icons { Icon }
import router
import extra/sortable { Sortable }
import ../../share/money { Currency }
import ../../src/drafts
import ../../src/plan { Cause, Plan }
import ./layout { Field, Shell }

view NewDraftScreen() at "/rounds/new" in Shell {
  live currency = await Server.drafts.usual_currency()
  var draft = Draft<Plan>.blank().preset((edit new) => {
    new.currency.set(@currency)
    for id in 1..=2 { new.causes.add().id.set(id) }
  })

  <title>"New round · Giving Split"</title>
  <Heading text="New round"/>
  <form
    edits={edit @draft}
    key={1}
    on.submit={
      id = await Server.drafts.add(form)
      router.push("/rounds/{id}")
    }
  >
    <PlanFields plan={edit @draft}/>
    <Autosave name="plan"/>
    <Buttons back="/"/>
  </form>
}

view EditDraftScreen(id: Text) at "/rounds/{id}/edit" in Shell {
  live saved = await Server.drafts.plan_of(id)
  var draft = Draft.of(@saved)

  <title>"Edit {@saved.title} · Giving Split"</title>
  <Heading text="Edit the draft"/>
  <form
    edits={edit @draft}
    key={id}
    on.submit={
      await Server.drafts.update(id, form)
      router.push("/rounds/{id}")
    }
  >
    <PlanFields plan={edit @draft}/>
    <Autosave name="plan"/>
    <Buttons back="/rounds/{id}"/>
  </form>
}

view Heading(text: Str) {
  <hgroup><h1>{text}</h1><p>"Members won't see it until you open it."</p></hgroup>
}

view Buttons(back: Href) {
  <footer>
    <button
      type="button"
      on.click={
        form.reset()
        router.push(back)
      }
    >
      "Cancel"
    </button>
    <button class="primary">"Save draft"</button>
  </footer>
}

view PlanFields(edit plan: Draft<Plan>) {
  <div class="basics">
    <Field label="Title" value={edit @plan.title} placeholder="Spring giving" required/>
    <Field label="Sum set aside" value={edit @plan.fund} inputmode="decimal" required/>
    <label>
      "Currency"
      <select value={edit @plan.currency}>
        for currency in Currency.all { <option value={currency.name}>{currency.label}</option> }
      </select>
    </label>
    <Field label="Smallest grant (optional)" value={edit @plan.smallest_grant} inputmode="decimal"/>
  </div>
  <div>
    <label>
      <input type="checkbox" aria-describedby="whole-hint" checked={edit @plan.whole_amounts}/>
      "Whole amounts"
    </label>
    <small id="whole-hint" class="muted">
      "Members propose whole amounts, and the awards have no cents. Leave cents out of the sum, the smallest grant and the limits too."
    </small>
  </div>
  <label>
    "Message to members (optional)"
    <textarea
      value={edit @plan.message}
      placeholder="Where the money came from, or how the causes were chosen"
    ></textarea>
  </label>
  <CausesEditor plan={edit @plan}/>
}

fn id_of(cause: Draft<Cause>) -> Int { cause.id.value() else panic("a cause is added with an id") }

view CausesEditor(edit plan: Draft<Plan>) {
  <hgroup>
    <h2>"Causes"</h2>
    <p>
      "Members see them in this order, and a tie favors the earlier one. A limit is the most that a cause can use."
    </p>
  </hgroup>
  <Sortable
    items={@plan.causes.map(cause => (id_of(cause), Text(cause.name.text())))}
    id={row => row.0}
    name={row => row.1}
    label="Causes"
    by_handle_only={true}
    on.move={
      moved = @plan.causes.remove(value.from.index)
      @plan.causes.insert(value.to.index, moved)
    }
  >
    view row(row) {
      at = @plan.causes.find_where(cause => id_of(cause) == row.0) else return
      <CauseFields
        number={at + 1}
        cause={edit @plan.causes[at]}
        on.remove={@plan.causes.retain(cause => id_of(cause) != row.0)}
      />
    }
  </Sortable>
  <div>
    <button type="button" on.click={@plan.causes.add().id.set(Random.below(1 << 50))}>
      <Icon name={icons.plus}/>"Add a cause"
    </button>
  </div>
}

view CauseFields(number: Int, edit cause: Draft<Cause>, on.remove) {
  <div class="cause-fields">
    <div>
      <input
        aria-label="Name of cause {number}"
        placeholder="Name"
        value={edit @cause.name}
        required
      />
    </div>
    <div class="about">
      <textarea
        aria-label="About cause {number}"
        placeholder="What would the money do? (optional)"
        rows="1"
        value={edit @cause.description}
      ></textarea>
    </div>
    <div class="limit">
      <label class="input">
        <span class="muted">"Limit"</span>
        <input
          aria-label="Limit of cause {number}"
          placeholder="None"
          inputmode="decimal"
          value={edit @cause.limit}
        />
      </label>
    </div>
    <button
      type="button"
      class="ghost icon"
      aria-label="Remove cause {number}"
      on.click={on.remove()}
    >
      <Icon name={icons.x}/>
    </button>
  </div>
}
