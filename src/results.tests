// What a closed round's page shows: the chart, the table, the marks and the download.
import test_tabs { BrowserTab, css }
import server/scenarios { becomes_true, wait }
import ../share/money { Amount }
import ./account { signed_in }
import ./main { play }
import ./people { invited }
import ./plan { Plan, in_whole_amounts, plan_with }
import ./proposals { propose }
import ./samples { Sample, closed_with, no_limits, one_backs_d, split_over_c_and_d }
import ./schedule { closing_call }

with scenarios

fn result_page(plan: Plan, proposals: List<List<Amount>>) -> BrowserTab {
  admin = signed_in("admin")
  admin.open_tab("/rounds/{closed_with(admin, plan, proposals)}")
}

// Each bar's length, as a percentage of the room that it has.
fn bar_lengths(tab: BrowserTab, kind: Str) -> List<Int> {
  List.filled_by(3, at => {
    style = tab.attribute(css("figure li:nth-child({at + 1}) .{kind}"), "style") else never
    ((style.cut(':').1 else never).cut('%').0.trim().to_float() else never).round().to_int()
      else never
  })
}

pub fn column_in(tab: BrowserTab, heading: Str) -> List<Text>? {
  at = try tab.texts(css("thead th")).find_where(text => text == heading)
  tab.texts(css("tbody td:nth-child({at + 1})"))
}

// The chart and the table both have these notes, from their first row down.
pub fn has_notes(tab: BrowserTab, notes: [Str]) -> Bool {
  for (place, cause) in [("figure", ".cause"), ("tbody", "td:first-child")] {
    causes = tab.texts(css("{place} {cause}"))
    if tab.count(css("{place} .note")) != notes.count(note => note != "") { return false }
    for at, note in notes {
      if not causes[at].ends_with(note) { return false }
    }
  }

  true
}

test "a member who is watching sees the awards beside the averages and their own proposal"
    with test_tabs {
  play(() => {
    Sample { id, admin, ann, .. } = Sample()
    (tab, office) = (ann.open_tab("/rounds/{id}"), admin.open_tab("/rounds/{id}"))
    office.click("Close now")
    office.click("Close and count")
    expect becomes_true(5s, () => tab.is_visible("Where the fund goes"))

    expect tab.texts(css("figure strong")) == ["Food bank", "Library", "River trust"]
    expect tab.texts(css(".bar.award")) == ["$390.00", "$300.00", "$210.00"]
    expect tab.texts(css(".bar.average")) == ["$366.67", "$233.33", "$300.00"]
    expect bar_lengths(tab, "award") == [65, 50, 35]
    expect bar_lengths(tab, "average") == [61, 39, 50]
    expect bar_lengths(tab, "own") == [100, 50, 0]
    expect tab.texts(css("tbody td")).chunks(6).map(row => row.join(" | ")) == [
      "Food bank | $390.00 | 43.3% | $366.67 | +$23.33 | $600.00",
      "Library | $300.00 | 33.3% | $233.33 | +$66.67 | $300.00",
      "River trust | $210.00 | 23.3% | $300.00 | -$90.00 | $0.00",
    ]
    expect tab.is_visible("Plain averaging would have sent $90.00 of it elsewhere.")
    expect tab.is_visible("The awards total $900.00.")
    expect tab.texts(css(".stats dd"))[..2] == ["$900.00", "5"]

    // An admin who sent no proposal is shown nobody's.
    late = invited("bea", :admin).0.open_tab("/rounds/{id}")
    expect not late.is_visible("Your proposal") and bar_lengths(late, "award") == [100, 77, 54]
  })
}

test "a closed round's large figure is the date, with the time beneath" with test_tabs {
  play(() => {
    Sample { id, admin, .. } = Sample()
    admin.send(closing_call(id))
    wait(each(0h, 24h * 31))
    tab = signed_in("ann").open_tab("/rounds/{id}")
    expect tab.texts(css(".stats div:last-child > *")) == ["Closed", "Mar 1, 2027", "9:00 AM"]
  })
}

test "the largest award comes first, and the download has nobody's proposal" with test_tabs {
  play(() => {
    Sample { id, admin, ann, .. } = Sample()
    propose(ann, id, [0, 0, 900])
    admin.send(closing_call(id))
    tab = ann.open_tab("/rounds/{id}")
    expect tab.texts(css(".bar.own")) == ["$900.00", "$0.00", "$0.00"]
    tab.click("Download")
    expect tab.downloads()[0].body.starts_with("\u{feff}")
    expect tab.downloads()[0].text().replace(`"`, "").lines() == [
      "Cause,Award,Plain average,Currency,Limit,Median,Note",
      "River trust,420.00,480.00,USD,,420.00,",
      "Food bank,240.00,246.67,USD,,240.00,",
      "Library,240.00,173.33,USD,,240.00,",
    ]
  })
}

// ## Limits and a smallest grant

test "a result marks a drop, a limit and a cause that had to be kept, in the download too"
    with test_tabs {
  play(() => {
    tab = result_page(plan_with([400, 400, none, none], 300), split_over_c_and_d)
    kept = "Kept under the smallest grant, because the others couldn't take the fund"
    expect has_notes(tab, ["Awarded its limit", "", kept, "Dropped as too small"])
    expect tab.is_visible("$50.00 was passed on from 1 cause.")
    expect tab.texts(css("figure .limit")) == ["Limit: $400.00", "Limit: $400.00"]
    expect tab.texts(css("tbody .limit")) == ["Limit: $400.00", "Limit: $400.00"]
    expect column_in(tab, "Median") == ["$400.00", "$300.00", "$250.00", "$50.00"]
    expect column_in(tab, "Award") == ["$400.00", "$327.27", "$272.73", "$0.00"]

    tab.click("Download")
    expect tab.downloads()[0].text().lines()[1..] == [
      "A,400.00,400.00,USD,400.00,400.00,Awarded its limit",
      "B,327.27,300.00,USD,400.00,300.00,",
      "C,272.73,180.00,USD,,250.00,\"{kept}\"",
      "D,0.00,120.00,USD,,50.00,Dropped as too small",
    ]
  })
}

test "what was passed on is the total of the dropped medians, and a tie can be checked"
    with test_tabs {
  play(() => {
    // Each member backs one cause. D goes, then B, and that lifts A to a third of the fund.
    tab = result_page(plan_with(no_limits, 300), [
      [1000, 0, 0, 0],
      [0, 1000, 0, 0],
      [0, 0, 1000, 0],
      [0, 0, 1000, 0],
      [0, 0, 0, 1000],
    ])
    expect tab.is_visible("$400.00 was passed on from 2 causes.")
    expect column_in(tab, "Listed") == ["3", "1", "2", "4"]
    expect column_in(tab, "Median") == ["$400.00", "$200.00", "$200.00", "$200.00"]
    expect column_in(tab, "Award") == ["$666.67", "$333.33", "$0.00", "$0.00"]
    expect has_notes(tab, ["", "", "Dropped as too small", "Dropped as too small"])
  })
}

test "a cause with too little backing is marked as that, and not as dropped" with test_tabs {
  play(() => {
    even: List<Amount> = [300, 300, 300, 0]
    plan = Plan { ..plan_with(no_limits), fund: 900 }
    tab = result_page(plan, [even, even, even, even, [200, 200, 200, 300]])
    expect column_in(tab, "Award") == ["$300.00", "$300.00", "$300.00", "$0.00"]
    expect column_in(tab, "Plain average") == ["$280.00", "$280.00", "$280.00", "$60.00"]
    expect has_notes(tab, ["", "", "", "Too little backing, so its median was nothing"])
    expect column_in(tab, "Median") is none and not tab.screen().contains("passed on")
  })
}

test "no mark goes to exactly the smallest grant, or to a cause that nobody backed" with test_tabs {
  play(() => {
    tab = result_page(plan_with([none, 100.01, none], 100), List.filled(5, [900, 100, 0]))
    expect column_in(tab, "Award") == ["$900.00", "$100.00", "$0.00"]
    expect has_notes(tab, ["", "", ""])
  })
}

// ## Whole amounts

pub const were_rounded = "The awards were rounded to whole amounts."

test "whole awards are in the chart and the table, and only a drop passes money on" with test_tabs {
  is_whole = each(true, false)
  play(() => {
    tab = result_page(Plan { ..plan_with(no_limits, 200), whole_amounts: is_whole }, one_backs_d)
    shown: List<Text> = if is_whole {
      ["$474.00", "$316.00", "$210.00", "$0.00"]
    } else {
      ["$473.68", "$315.79", "$210.53", "$0.00"]
    }

    expect tab.texts(css(".bar.award")) == shown and column_in(tab, "Award") == shown
    expect column_in(tab, "Median") == ["$450.00", "$300.00", "$200.00", "$50.00"]
    expect column_in(tab, "Plain average") == ["$460.00", "$400.00", "$80.00", "$60.00"]
    expect has_notes(tab, ["", "", "", "Dropped as too small"])
    expect tab.is_visible("$50.00 was passed on from 1 cause.")
    expect tab.is_visible(were_rounded) == is_whole
    tab.click("Rounds")
    expect tab.texts(css(".preview strong")) == shown
  })
}

test "the table has no medians if they're the whole awards" with test_tabs {
  play(() => {
    tab = result_page(in_whole_amounts(plan_with(no_limits)), one_backs_d)
    expect column_in(tab, "Award") == ["$450.00", "$300.00", "$200.00", "$50.00"]
    expect column_in(tab, "Median") is none
  })
}

test "whole awards keep their marks, and the download keeps its columns" with test_tabs {
  play(() => {
    tab = result_page(in_whole_amounts(plan_with([400, 400, none, none], 300)), split_over_c_and_d)
    kept = "Kept under the smallest grant, because the others couldn't take the fund"
    expect column_in(tab, "Award") == ["$400.00", "$327.00", "$273.00", "$0.00"]
    expect has_notes(tab, ["Awarded its limit", "", kept, "Dropped as too small"])
    tab.click("Download")
    expect tab.downloads()[0].text().lines() == [
      "Cause,Award,Plain average,Currency,Limit,Median,Note",
      "A,400.00,400.00,USD,400.00,400.00,Awarded its limit",
      "B,327.00,300.00,USD,400.00,300.00,",
      "C,273.00,180.00,USD,,250.00,\"{kept}\"",
      "D,0.00,120.00,USD,,50.00,Dropped as too small",
    ]
  })
}

test "rounding alone brings the medians into the table, and passes nothing on" with test_tabs {
  play(() => {
    plan = Plan { ..plan_with([none, none]), fund: 1001, whole_amounts: true }
    tab = result_page(plan, [[1001, 0], [1001, 0], [1001, 0], [0, 1001], [0, 1001], [0, 1001]])
    expect column_in(tab, "Award") == ["$501.00", "$500.00"]
    expect column_in(tab, "Median") == ["$500.50", "$500.50"]
    expect column_in(tab, "Plain average") == ["$500.50", "$500.50"]
    expect column_in(tab, "Listed") == ["1", "2"]
    expect tab.is_visible(were_rounded) and not tab.screen().contains("passed on")
  })
}
