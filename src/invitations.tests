import tasks
import server/scenarios { TestClient, kill, start }
import ./account { signed_in }
import ./main { play }
import ./people { accept, disabling, enabling, giving_role, id_of, invited, send_invitation }
import ./roles { Role }

with scenarios

test "an invitation that's sent just as its sender is removed doesn't outlast them" {
  is_demoted = each(false, true)
  play(() => {
    (admin, (zed, id)) = (signed_in("admin"), invited("zed", :admin))
    removal = if is_demoted { giving_role(admin, id, :board) } else { disabling(admin, id) }
    racers = [(copy admin, removal), (zed, Server.people.invite("ann", "ann@example.com", :admin))]
    accepted = simulate(only: [], () => {
      tasks.map(racers, ((client, call)) => client.post_call(call).status() == 200)
    })

    is_listed = admin.send(Server.people.list()).any(person => person.name == "ann")
    expect accepted.has(true) and is_listed == not accepted[0]
  })
}

// ## Generated steps, on the server and on a plain model of who has invited whom

table Sender {
  zed
  yan
}

table Guest {
  ann
  bo
  cy
}

type Step =
  | invite(Sender, Guest)
  | accept(Guest)
  | withdraw(Guest)
  | disable(Sender)
  | enable(Sender)
  | give_role(Sender, Role)
  | restart

type Steps = List<Step> where it.size <= 8

data Standing { role: Role = :admin, is_disabled: Bool = false }
type Status = stranger | invited(by: Sender, link: Text) | joined

data Model { senders: List<Standing>, guests: List<Status>, links: List<Text> = [] }

fn Model.end_invitations(edit self, sender: Sender) {
  for edit guest in @guests {
    if guest is :invited(by, _) and by == sender { guest = :stranger }
  }
}

// Takes the step on the server too, unless nobody's screen would offer it.
fn Model.take_step(edit self, admin: TestClient, step: Step) {
  match step {
    :invite(sender, guest) => {
      Standing { role, is_disabled } = @senders[Int(sender)]
      if is_disabled or role is :applicant | :member or @guests[Int(guest)] is :joined { return }
      link = send_invitation(signed_in(sender.name), guest.name)
      @links.push(link)
      @guests[Int(guest)] = :invited(sender, link)
    }
    :accept(guest) => {
      :invited(_, link) = @guests[Int(guest)] else return
      accept(link)
      @guests[Int(guest)] = :joined
    }
    :withdraw(guest) => {
      if @guests[Int(guest)] is not :invited(_, _) { return }
      admin.send(Server.people.withdraw(id_of(admin, guest.name)))
      @guests[Int(guest)] = :stranger
    }
    :disable(sender) => {
      admin.send(disabling(admin, id_of(admin, sender.name)))
      @senders[Int(sender)].is_disabled = true
      @end_invitations(sender)
    }
    :enable(sender) => {
      admin.send(enabling(admin, id_of(admin, sender.name)))
      @senders[Int(sender)].is_disabled = false
    }
    :give_role(sender, role) => {
      admin.send(giving_role(admin, id_of(admin, sender.name), role))
      if Int(role) < Int(@senders[Int(sender)].role) { @end_invitations(sender) }
      @senders[Int(sender)].role = role
    }
    :restart => {
      kill()
      start([])
    }
  }
}

fn Model.expect_agreement(self, admin: TestClient) {
  everyone = admin.send(Server.people.list())
  for guest in Guest.all {
    (listed, status) = (everyone.first_where(it => it.name == guest.name), @guests[Int(guest)])
    expect (listed?.is_invited, status) is (none, :stranger)
      | (some(true), :invited(_, _))
      | (some(false), :joined)
  }
}

test "a link works just if it's the latest, and its sender hasn't since been disabled or demoted" (
  steps: Steps,
) {
  set_time_limit(5m)
  play(() => {
    for sender in Sender.all { _ = invited(sender.name, :admin) }
    admin = signed_in("admin")
    var model = Model { senders: List.filled(2, Standing {}), guests: List.filled(3, :stranger) }
    first_steps: List<Step> = [:invite(:zed, :ann), :invite(:zed, :bo), :invite(:yan, :cy)]
    for step in first_steps + steps {
      model.take_step(admin, step)
      model.expect_agreement(admin)
    }

    for link in model.links {
      if model.guests.any(guest => guest is :invited(_, latest) and latest == link) {
        accept(link)
      } else {
        expect accept(link) fails _
      }
    }
  })
}
