import random { Rng }

// The plan that most tests use, which has $900 for three causes.
pub fn spring_plan() -> Plan {
  Plan {
    title: "Spring giving",
    fund: 900,
    causes: [
      Cause { id: 1, name: "Food bank", description: "Groceries for forty families." },
      Cause { id: 2, name: "Library" },
      Cause { id: 3, name: "River trust" },
    ],
  }
}

// A plan for $1,000, with a cause for each of these limits. The causes are named from A to F.
pub fn plan_with(limits: [Grant?], smallest_grant: Grant? = none) -> Plan {
  names: [Str] = ["A", "B", "C", "D", "E", "F"]
  causes = List.filled_by(limits.size, id => Cause { id, name: names[id], limit: limits[id] })
  Plan { title: "Autumn giving", fund: 1000, causes, smallest_grant }
}

pub fn in_whole_amounts(plan: Plan) -> Plan { Plan { ..plan, whole_amounts: true } }

// The spring plan, with causes of these names.
pub fn plan_listing(names: [Str]) -> Plan {
  Plan { ..spring_plan(), causes: List.filled_by(names.size, id => Cause { id, name: names[id] }) }
}

// The first release saved this, since it took the two spaces for another name.
pub fn with_food_bank_twice() -> Plan { plan_listing(["Food bank", "Food  bank", "Library"]) }

fn are_both_allowed(first: Str, second: Str) -> Bool {
  plan_listing([first, second]).check_causes_differ() catch _ { return false }
  true
}

expect not are_both_allowed("Food bank", "Food  bank")

// A page shows each of these gaps as a space, and none of these marks, which come with pasted text.
const gaps: List<Text> = [" ", "  ", "\t", "\n", "\u{a0}", " \u{200b} "]
const marks: List<Text> = ["", "", "", "\u{ad}", "\u{200b}", "\u{200e}", "\u{feff}"]

fn respelled(name: Str, edit rng: Rng) -> Text {
  var text = ""
  for letter in name.chars {
    plain = if letter == ' ' { gaps[rng.below(gaps.size)] } else { "{letter}" }
    text.add(if rng.below(2) == 0 { unicode.upper(plain) } else { unicode.nfd(plain) })
    text.add(marks[rng.below(marks.size)])
  }

  text
}

test "two causes are allowed just if their names read differently" (seed: u32) {
  var rng = random.new(seed)
  names = ["Food bank", "Foodbank", "Food bank 2", "Café club", "Cafe club"]
  for first in names {
    for second in names {
      (one, other) = (respelled(first, edit rng), respelled(second, edit rng))
      expect are_both_allowed(one, other) == (first != second)
      expect plan_listing(["Library", one, "Choir", other]).why_not_open()
        == if first == second { "{one} is listed twice." } else { none }
    }
  }
}
