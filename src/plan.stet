// What the board puts to the members. A form shows the message that follows each `where`.
import calls
import unicode
import ../share/money { Currency, Fund, Grant, Money }
import ../share/poll { Division }
import ../share/terms { Terms }

pub type Name = Text
  where not it.is_blank() and it.char_count() <= 80, "Enter a name of up to 80 characters."

pub type Description = Text where it.char_count() <= 600, "Keep this to 600 characters."

// The id only lets two people's edits to a draft be matched. Amounts go by a cause's position.
pub data Cause {
  key id: Int,
  name: Name,
  description: Description = "",
  limit: Grant? = none,  // the most that it can use
}

pub type Causes = List<Cause> where 2 <= it.size <= 40, "List from 2 to 40 causes."

pub data Plan {
  title: Name,
  message: Description = "",
  fund: Fund,
  currency: Currency = :usd,
  causes: Causes,
  smallest_grant: Grant? = none,
  whole_amounts: Bool = false,  // whether proposals and awards are in whole units of the currency
}

// Code that checks or works out an amount goes by these, and not by the plan's own fields.
pub fn Plan.terms(self) -> Terms {
  Terms(@fund, @smallest_grant, @causes.map(cause => cause.limit), whole_amounts: @whole_amounts)
}

pub fn Plan.why_not_open(self) -> Text? {
  // So the count never meets a round that it can't round.
  claim if result is none and @whole_amounts { @terms().can_round() }

  // No cause is listed twice, whichever release saved the plan.
  claim if result is none {
    every later in 0..@causes.size {
      every earlier in 0..later {
        as_read(@causes[earlier].name) != as_read(@causes[later].name)
      }
    }
  }

  names = @causes.map(cause => Text(cause.name))
  if first_repeated(names) is some(at) { return "{names[at]} is listed twice." }
  @terms().why_not_open(names)
}

pub fn Plan.check_amounts(self, division: Division) {
  (allowed, code) = (@terms(), @currency.code)
  for at, cause in @causes {
    misfit = allowed.misfit(at, division[at]) else continue
    why = match misfit {
      :has_cents => "has cents, and this round takes only whole amounts"
      :over_limit => "is over its limit of {Money.units(allowed.limits[at])} {code}"
      :under_smallest_grant =>
        "is under the smallest grant of {Money.units(allowed.smallest_grant)} {code}"
    }

    fail calls.invalid("Your amount for {cause.name} {why}.")
  }
}

// A page shows any run of spaces as one, and doesn't show marks such as a soft hyphen.
fn as_read(name: Str) -> Text {
  visible = unicode.split_where(name, unicode.is_default_ignorable).join("")
  unicode.name_key(unicode.words(visible).join(" "))
}

// The position of the first name that a later one repeats.
fn first_repeated(names: [Text]) -> Size? {
  claim (result is none) == every later in 0..names.size {
    every earlier in 0..later { as_read(names[earlier]) != as_read(names[later]) }
  }

  keys = names.map(name => as_read(name))
  for at, key in keys {
    if keys[at + 1..].has(key) { return at }
  }

  none
}

// A cause that was listed twice would split its supporters.
pub fn Plan.check_causes_differ(self) {
  var names = Set<Text>(), ids = Set<Int>()
  for position, cause in @causes {
    if not names.add(as_read(cause.name)) or not ids.add(cause.id) {
      fail calls.invalid("That cause is already listed.", field: "causes[{position}].name")
    }
  }
}
