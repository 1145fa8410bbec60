// What the board puts to the members. A form shows the message that follows each `where`.
import calls
import unicode
import ../share/money { Currency, Fund, Grant, Money }
import ../share/poll { Division }
import ../share/terms { Terms }

pub type Name = Text
  where not it.is_blank() and it.char_count() <= 80, "Enter a name of up to 80 characters."

pub type Description = Text where it.char_count() <= 600, "Keep this to 600 characters."

// The id only lets two people's edits to a draft be matched. Amounts go by a cause's position.
pub data Cause {
  key id: Int,
  name: Name,
  description: Description = "",
  limit: Grant? = none,  // the most that it can use
}

pub type Causes = List<Cause> where 2 <= it.size <= 40, "List from 2 to 40 causes."

pub data Plan {
  title: Name,
  message: Description = "",
  fund: Fund,
  currency: Currency = :usd,
  causes: Causes,
  smallest_grant: Grant? = none,
  whole_amounts: Bool = false,  // whether proposals and awards are in whole units of the currency
}

// Amounts are checked and worked out by these, and not by the plan's own fields. The page has a
// copy, `terms_of` in proposal_form.stet.
pub fn Plan.terms(self) -> Terms {
  Terms(@fund, @smallest_grant, @causes.map(cause => cause.limit), whole_amounts: @whole_amounts)
}

pub fn Plan.why_not_open(self) -> Text? {
  // So the count never meets a round that it can't round.
  claim if result is none and @whole_amounts { @terms().can_round() }

  // No cause is listed twice, whichever release saved the plan.
  claim if result is none {
    every later in 0..@causes.size {
      every earlier in 0..later {
        as_read(@causes[earlier].name) != as_read(@causes[later].name)
      }
    }
  }

  names = @causes.map(cause => Text(cause.name))
  if @repeated_names().map(repeat => repeat.first).min() is some(at) {
    return "{names[at]} is listed twice."
  }

  @terms().why_not_open(names)
}

pub fn Plan.check_amounts(self, division: Division) {
  (allowed, code) = (@terms(), @currency.code)
  for at, cause in @causes {
    misfit = allowed.misfit(at, division[at]) else continue
    why = match misfit {
      :has_cents => "has cents, and this round takes only whole amounts"
      :over_limit => "is over its limit of {Money.units(allowed.limits[at])} {code}"
      :under_smallest_grant =>
        "is under the smallest grant of {Money.units(allowed.smallest_grant)} {code}"
    }

    fail calls.invalid("Your amount for {cause.name} {why}.")
  }
}

// ## Causes that are listed twice
// Such a cause would split its supporters. Saving marks the first entry that repeats an earlier
// one, since that's the field to mend. Opening names the first entry that a later one repeats. So
// of A, B, B and A, saving marks the second B, and opening names A.

pub fn Plan.check_causes_differ(self) {
  found = @repeated_names() + repeats(@causes.map(cause => cause.id))
  if found.map(repeat => repeat.again).min() is some(at) {
    fail calls.invalid("That cause is already listed.", field: "causes[{at}].name")
  }
}

fn Plan.repeated_names(self) -> List<Repeat> { repeats(@causes.map(cause => as_read(cause.name))) }

// A page shows any run of spaces as one, and doesn't show marks such as a soft hyphen.
fn as_read(name: Str) -> Text {
  visible = unicode.split_where(name, unicode.is_default_ignorable).join("")
  unicode.name_key(unicode.words(visible).join(" "))
}

// The position where a key is first listed, and one where it's listed again.
data Repeat { first: Size, again: Size }

fn repeats<K: Key + Copy>(keys: [K]) -> List<Repeat> {
  claim result.is_empty() == every later in 0..keys.size {
    every earlier in 0..later { keys[earlier] != keys[later] }
  }

  var firsts = Map<K, Size>(), found = List<Repeat>()
  for at, key in keys {
    invariant every done in 0..at { firsts.has(keys[done]) }
    invariant every seen, position in firsts { position < at and keys[position] == seen }
    invariant found.is_empty() == every later in 0..at {
      every earlier in 0..later { keys[earlier] != keys[later] }
    }

    first = firsts.get_or_insert(key, at)
    if first != at { found.push(Repeat { first, again: at }) }
  }

  found
}
