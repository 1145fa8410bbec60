import calls { ExportCall }
import test_tabs { BrowserTab, css }
import server/scenarios { TestClient, anonymous, becomes_true, checkpoint, wait }
import ./account { joined, mailed_code, signed_in }
import ./main { play }
import ./people
import ./reset
import ./roles { Role }
import ./rounds

// Returns the code in the link that they're sent.
pub fn send_invitation(staff: TestClient, name: Str, role: Role = :member) -> Text {
  since = checkpoint()
  staff.send(Server.people.invite(name, "{name}@example.com", role))
  mailed_code(name, since)
}

pub fn accept(code: Str) {
  anonymous().send(Server.reset.set_password(code, "a-password"))
}

// Returns someone whom the admin has invited, and their account's id.
pub fn invited(name: Str, role: Role = :member) -> (TestClient, Text) {
  admin = signed_in("admin")
  accept(send_invitation(admin, name, role))
  (signed_in(name), id_of(admin, name))
}

pub fn id_of(staff: TestClient, name: Str) -> Text {
  everyone = staff.send(Server.people.list())
  copy (everyone.first_where(it => it.email == "{name}@example.com") else panic("not listed")).id
}

fn seen_by(staff: TestClient, id: Str) -> Seen<Person> {
  everyone = staff.send(Server.people.list())
  Seen.of(everyone.first_where(it => it.id == id) else panic("not listed"))
}

// The call that this person's list would make now.
pub fn disabling(staff: TestClient, id: Str) -> ExportCall<()> {
  Server.people.set_disabled(id, seen_by(staff, id), true)
}

pub fn enabling(staff: TestClient, id: Str) -> ExportCall<()> {
  Server.people.set_disabled(id, seen_by(staff, id), false)
}

pub fn giving_role(admin: TestClient, id: Str, role: Role) -> ExportCall<()> {
  Server.people.set_role(id, seen_by(admin, id), role)
}

test "an admin invites someone to the board, demotes them, and disables them"
    with scenarios, test_tabs {
  play(() => {
    (office, since) = (signed_in("admin").open_tab("/account"), checkpoint())
    office.click("People")
    office.click("Invite someone")
    office.type("Their name", "ann")
    office.type("Their email", "ann@example.com")
    office.type("Their role", "board")
    office.click("Invite")
    anonymous().send(Server.reset.set_password(mailed_code("ann", since), "a-password"))

    ann = signed_in("ann")
    office.reload()
    expect ann.send(Server.people.list()).size == 2
    expect office.texts(css("tbody td")).filter(cell => not cell.is_empty()) == [
      "Admin", "admin@example.com", "Admin", "Active", "ann", "ann@example.com", "Board", "Active",
    ]
    office.click("Change ann@example.com")
    office.click("Member")
    expect ann.send(Server.people.list()) fails e and e.kind is :forbidden
    office.click("Change ann@example.com")
    office.click("Disable")
    expect ann.send(Server.people.list()) fails e and e.kind is :signed_out
  })
}

test "the board can't give a role, or change their equals or an admin" with scenarios {
  play(() => {
    ((ann, _), _) = (invited("ann", :board), invited("bo", :board))
    inviting = Server.people.invite("cy", "cy@example.com", :board)
    expect ann.send(inviting) fails e and e.kind is :forbidden
    for person in ann.send(Server.people.list()) {
      expect ann.send(disabling(ann, person.id)) fails e and e.kind is :forbidden
    }
  })
}

test "an admin can disable another, even the first, but not themselves" with scenarios {
  play(() => {
    ((ann, ann_id), first) = (invited("ann", :admin), signed_in("admin"))
    ann.send(disabling(ann, id_of(ann, "admin")))
    expect first.send(Server.people.list()) fails e and e.kind is :signed_out
    expect ann.send(disabling(ann, ann_id)) fails e and e.kind is :forbidden
  })
}

fn names_listed(staff: TestClient) -> List<Text> {
  staff.send(Server.people.list()).map(person => person.name)
}

test "an admin who is disabled or demoted can't come back by an invitation" with scenarios {
  is_demoted = each(false, true)
  play(() => {
    (admin, (zed, zed_id)) = (signed_in("admin"), invited("zed", :admin))
    a_link = send_invitation(zed, "a", :admin)
    _ = send_invitation(zed, "b")
    accept(send_invitation(zed, "c"))
    b_link = send_invitation(admin, "b")

    admin.send(
      if is_demoted { giving_role(admin, zed_id, :board) } else { disabling(admin, zed_id) }
    )
    expect accept(a_link) fails _
    expect names_listed(admin) == ["Admin", "zed", "b", "c"]

    admin.send(
      if is_demoted { giving_role(admin, zed_id, :admin) } else { enabling(admin, zed_id) }
    )
    expect accept(a_link) fails _
    expect names_listed(admin) == ["Admin", "zed", "b", "c"]

    accept(b_link)
    for name in ["b", "c"] {
      expect signed_in(name).send(Server.account.me())?.role == :member
    }
  })
}

test "an applicant waits until the board lets them in or turns them down"
    with scenarios, test_tabs {
  play(() => {
    (tab, stranger) = (joined("ann").open_tab("/"), joined("mal"))
    expect tab.is_visible("Waiting for the board")
    office = invited("bea", :board).0.open_tab("/people")
    office.click("Turn down mal@example.com")
    expect stranger.send(Server.rounds.list()) fails e and e.kind is :signed_out
    office.click("Let in ann@example.com")
    expect becomes_true(15s, () => tab.is_visible("No rounds yet"))
    expect not office.is_visible("Waiting to be let in")
  })
}

test "only the board lets someone in, and that never demotes them" with scenarios {
  play(() => {
    (admin, stranger, (ann, _)) = (signed_in("admin"), joined("mal"), invited("ann"))
    id = id_of(admin, "mal")
    letting_in = Server.people.let_in(id, seen_by(admin, id))
    expect stranger.send(letting_in) fails e and e.kind is :forbidden
    expect ann.send(letting_in) fails e and e.kind is :forbidden

    (bea, bea_id) = invited("bea", :board)
    admin.send(Server.people.let_in(bea_id, seen_by(admin, bea_id)))
    expect bea.send(Server.account.me())?.role == :board
  })
}

test "turning down an applicant doesn't shut out someone who has just been let in"
    with scenarios, test_tabs {
  play(() => {
    (admin, ann) = (signed_in("admin"), joined("ann"))
    office = invited("bea", :board).0.open_tab("/people")
    office.set_network(:offline)
    admin.open_tab("/people").click("Let in ann@example.com")
    office.click("Turn down ann@example.com")
    office.set_network(:ok)
    wait(10s)
    expect ann.send(Server.account.me())?.role == :member
  })
}

table Decision | button: Str {
  let_in       | "Let in ann@example.com"
  turn_down    | "Turn down ann@example.com"
  make_board   | "Board"
  make_admin   | "Admin"
  disable      | "Disable"
}

fn Decision.is_for_applicant(self) -> Bool { self is :let_in | :turn_down }

fn Decision.make(self, office: BrowserTab) {
  if not @is_for_applicant() { office.click("Change ann@example.com") }
  office.click(@button)
}

test "of any two decisions about someone from the same list, only the first is carried out"
    with scenarios, test_tabs {
  set_time_limit(5m)
  (first, second) = (each(Decision.all), each(Decision.all))
  if first.is_for_applicant() != second.is_for_applicant() { return }
  play(() => {
    admin = signed_in("admin")
    _ = if first.is_for_applicant() { joined("ann") } else { invited("ann").0 }
    late = invited("bea", :admin).0.open_tab("/people")
    late.set_network(:offline)
    listed = admin.send(Server.people.list())
    first.make(admin.open_tab("/people"))
    decided = admin.send(Server.people.list())
    second.make(late)
    late.set_network(:ok)
    wait(10s)
    expect decided != listed and admin.send(Server.people.list()) == decided
  })
}
