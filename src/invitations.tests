import tasks
import test_tabs
import server/scenarios { TestClient, kill, start, wait }
import ./account { signed_in }
import ./main { play }
import ./people { accept, disabling, enabling, giving_role, id_of, invited, send_invitation }
import ./roles { Role }

with scenarios

test "an invitation that's sent just as its sender is removed doesn't outlast them" {
  is_demoted = each(false, true)
  play(() => {
    (admin, (zed, id)) = (signed_in("admin"), invited("zed", :admin))
    removal = if is_demoted { giving_role(admin, id, :board) } else { disabling(admin, id) }
    racers = [(copy admin, removal), (zed, Server.people.invite("ann", "ann@example.com", :admin))]
    accepted = simulate(only: [], () => {
      tasks.map(racers, ((client, call)) => client.post_call(call).status() == 200)
    })

    expect accepted[0] and not admin.send(Server.people.list()).any(person => person.name == "ann")
  })
}

test "whoever disables or demotes someone is first told how many invitations will go"
    with test_tabs {
  (choice, verb) = each(("Disable", "Disable"), ("Board", "Demote"))
  play(() => {
    (admin, (zed, _)) = (signed_in("admin"), invited("zed", :admin))
    office = admin.open_tab("/people")
    _ = (send_invitation(zed, "a", :admin), send_invitation(zed, "b"))
    accept(send_invitation(zed, "c"))
    _ = send_invitation(admin, "b")
    wait(5s)
    listed = admin.send(Server.people.list())
    for label in ["Change zed@example.com", choice] { office.click(label) }
    expect office.is_visible(
      "1 unused invitation that they sent will be withdrawn, as will any that they send meanwhile."
    )
    office.click("Cancel")
    expect admin.send(Server.people.list()) == listed

    for label in ["Change zed@example.com", choice, "{verb} and withdraw"] { office.click(label) }
    expect not office.is_visible("a@example.com") and office.is_visible("b@example.com")
  })
}

test "a promotion asks nothing and withdraws nothing" with test_tabs {
  play(() => {
    link = send_invitation(invited("zed", :board).0, "ann")
    office = signed_in("admin").open_tab("/people")
    for label in ["Change zed@example.com", "Admin"] { office.click(label) }
    expect signed_in("zed").send(Server.account.me())?.role == :admin
    accept(link)
  })
}

test "nobody can put off their removal by sending another invitation" with test_tabs {
  play(() => {
    (admin, (zed, _)) = (signed_in("admin"), invited("zed", :admin))
    _ = send_invitation(zed, "ann")
    office = admin.open_tab("/people")
    for label in ["Change zed@example.com", "Disable"] { office.click(label) }
    _ = send_invitation(zed, "bo")
    wait(5s)
    office.click("Disable and withdraw")
    expect admin.send(Server.people.list()).map(person => (person.name, person.is_disabled))
      == [("Admin", false), ("zed", true)]
  })
}

// ## Generated steps, on the server and on a plain model of who has invited whom

table Sender {
  zed
  yan
}

table Guest {
  ann
  bo
  cy
}

type Step =
  | invite(Sender, Guest)
  | accept(Guest)
  | withdraw(Guest)
  | disable(Sender)
  | enable(Sender)
  | give_role(Sender, Role)
  | restart

type Steps = List<Step> where it.size <= 8

data Standing { role: Role = :admin, is_disabled: Bool = false }
type Status = stranger | invited(by: Sender, link: Text) | joined

data Model { senders: List<Standing>, guests: List<Status>, links: List<Text> = [] }

fn Model.end_invitations(edit self, sender: Sender) {
  for edit guest in @guests {
    if guest is :invited(by, _) and by == sender { guest = :stranger }
  }
}

// Takes the step on the server too, unless nobody's screen would offer it.
fn Model.take_step(edit self, admin: TestClient, step: Step) {
  match step {
    :invite(sender, guest) => {
      Standing { role, is_disabled } = @senders[Int(sender)]
      if is_disabled or role is :applicant | :member or @guests[Int(guest)] is :joined { return }
      link = send_invitation(signed_in(sender.name), guest.name)
      @links.push(link)
      @guests[Int(guest)] = :invited(sender, link)
    }
    :accept(guest) => {
      :invited(_, link) = @guests[Int(guest)] else return
      accept(link)
      @guests[Int(guest)] = :joined
    }
    :withdraw(guest) => {
      if @guests[Int(guest)] is not :invited(_, _) { return }
      admin.send(Server.people.withdraw(id_of(admin, guest.name)))
      @guests[Int(guest)] = :stranger
    }
    :disable(sender) => {
      admin.send(disabling(admin, id_of(admin, sender.name)))
      @senders[Int(sender)].is_disabled = true
      @end_invitations(sender)
    }
    :enable(sender) => {
      admin.send(enabling(admin, id_of(admin, sender.name)))
      @senders[Int(sender)].is_disabled = false
    }
    :give_role(sender, role) => {
      admin.send(giving_role(admin, id_of(admin, sender.name), role))
      if Int(role) < Int(@senders[Int(sender)].role) { @end_invitations(sender) }
      @senders[Int(sender)].role = role
    }
    :restart => {
      kill()
      start([])
    }
  }
}

fn Model.expect_agreement(self, admin: TestClient) {
  everyone = admin.send(Server.people.list())
  for guest in Guest.all {
    (listed, status) = (everyone.first_where(it => it.name == guest.name), @guests[Int(guest)])
    expect (listed?.is_invited, status) is (none, :stranger)
      | (some(true), :invited(_, _))
      | (some(false), :joined)
  }

  for sender in Sender.all {
    expect admin.send(Server.people.unused_invitations(id_of(admin, sender.name)))
      == @guests.count(guest => guest is :invited(by, _) and by == sender)
  }
}

test "a link works just if it's the latest, and its sender hasn't since been disabled or demoted" (
  steps: Steps,
) {
  set_time_limit(5m)
  play(() => {
    for sender in Sender.all { _ = invited(sender.name, :admin) }
    admin = signed_in("admin")
    var model = Model { senders: List.filled(2, Standing {}), guests: List.filled(3, :stranger) }
    first_steps: List<Step> = [:invite(:zed, :ann), :invite(:zed, :bo), :invite(:yan, :cy)]
    for step in first_steps + steps {
      model.take_step(admin, step)
      model.expect_agreement(admin)
    }

    for link in model.links {
      if model.guests.any(guest => guest is :invited(_, latest) and latest == link) {
        accept(link)
      } else {
        expect accept(link) fails _
      }
    }
  })
}
