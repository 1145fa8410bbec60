// The plan that most tests use, which has $900 for three causes.
pub fn spring_plan() -> Plan {
  Plan {
    title: "Spring giving",
    fund: 900,
    causes: [
      Cause { id: 1, name: "Food bank", description: "Groceries for forty families." },
      Cause { id: 2, name: "Library" },
      Cause { id: 3, name: "River trust" },
    ],
  }
}
