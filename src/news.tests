import calls
import server/scenarios { Checkpoint, PeerResponse, checkpoint, kill, set_peer, start, wait }
import ./account { joined, signed_in }
import ./main { play }
import ./people { disabling, invited }
import ./proposals { withdraw_from }
import ./rounds
import ./samples { Sample }
import ./schedule { cancel_round, closing_call, from_now, march, move_closing, open_round }

with scenarios

fn mail_to(name: Str, since: Checkpoint) -> List<Text> {
  since.outgoing_calls("MAIL {name}@example.com").map(call => call.body)
}

test "members hear when a round is to close, and applicants and those who have left don't" {
  play(() => {
    (admin, _, (_, leaver), _) = (signed_in("admin"), invited("ann"), invited("bo"), joined("mal"))
    admin.send(disabling(admin, leaver))
    since = checkpoint()
    id = open_round(admin)
    wait(1m)
    move_closing(admin, id, march(9) + 5m)
    wait(1m)
    link = "https://app.example/rounds/{id}"
    expect mail_to("ann", since).map(letter => letter.lines().join("\n")) == [
      "Spring giving\n\nIt closes on March 3, 2027 at 18:00 UTC.\n\nSay how you would divide the fund:\n{link}",
      "Spring giving\n\nIt closes on March 9, 2027 at 18:05 UTC.\n\nSend or change your proposal before then:\n{link}",
    ]
    expect mail_to("bo", since).is_empty() and mail_to("mal", since).is_empty()
  })
}

test "members hear when the awards are in" {
  play(() => {
    Sample { id, admin, .. } = Sample()
    wait(1m)
    since = checkpoint()
    admin.send(closing_call(id))
    wait(1m)
    expect mail_to("ann", since) is [letter] and letter.contains("See where the fund goes")
  })
}

test "a letter has only the round's title and a link, and nothing about its proposals" {
  play(() => {
    Sample { id, cy, .. } = Sample()
    is_stalled = each(false, true)
    if is_stalled { withdraw_from(cy, id) }
    wait(1m)
    since = checkpoint()
    wait(58h)
    request = if is_stalled { "Give it more time, or cancel it" } else { "See where the fund goes" }
    expect mail_to("admin", since).map(letter => letter.lines().join("\n"))
      == ["Spring giving\n\n{request}:\nhttps://app.example/rounds/{id}"]
  })
}

test "each of four members hears when their stalled round is given more time, and their proposals stand" {
  play(() => {
    Sample { id, admin, cy, cy_id, .. } = Sample()
    withdraw_from(cy, id)
    admin.send(disabling(admin, cy_id))
    wait(58h)
    since = checkpoint()
    move_closing(admin, id, march(5) + 2h)
    wait(1m)
    for name in ["admin", "ann", "bo", "di"] {
      expect mail_to(name, since) is [letter] and letter.contains("March 5, 2027 at 20:00 UTC")
    }

    expect admin.send(Server.rounds.one(id)).proposal_count == 4
  })
}

test "only the board hears that a round has stalled" {
  play(() => {
    _ = (invited("ann"), open_round(signed_in("admin")))
    wait(1m)
    since = checkpoint()
    wait(58h)
    expect mail_to("admin", since) is [letter] and letter.contains("Give it more time")
    expect mail_to("ann", since).is_empty()
  })
}

test "letters about a round go when the relay comes back, unless it was canceled meanwhile" {
  (pause, outage, longest_delay) = each((0s, 1m, 1h), (1h, 96h, 3h), (1h, 24h * 20, 3h))
  is_canceled = each(false, true)
  play(() => {
    (admin, _) = (signed_in("admin"), invited("ann"))
    since = checkpoint()
    set_peer("smtp", :down)
    id = open_round(admin)
    move_closing(admin, id, march(25))
    wait(pause)
    if is_canceled { cancel_round(admin, id) }

    wait(outage)
    set_peer("smtp", :ok, optional: true)
    wait(longest_delay)
    for name in ["admin", "ann"] {
      letters = since.outgoing_calls("MAIL {name}@example.com")
      expected: List<Text> = if is_canceled {
        []
      } else {
        ["A giving round is open", "A round has a new closing time"]
      }

      expect letters.map(letter => letter.header("subject")).sorted() == expected
      expect letters.all(letter => letter.body.contains("March 25, 2027"))
    }
  })
}

test "a letter that the relay refuses outright is tried again only at the next start" {
  play(() => {
    (admin, since) = (signed_in("admin"), checkpoint())
    set_peer("smtp", :status(550))
    _ = open_round(admin)
    wait(1m)
    set_peer("smtp", :ok)
    wait(3h)
    expect mail_to("admin", since).is_empty()
    for _ in 0..2 {
      start([])
      wait(1m)
      expect mail_to("admin", since).size == 1
    }
  })
}

type OutageDays = Int where 1 <= it <= 2000

// None of these says that an address is bad.
table Trouble | response: PeerResponse {
  unreachable | :down
  deferring   | :status(451)
  over_quota  | :status(554)
}

test "however long mail is down, and however it fails, each letter that still applies then goes once" (
  days: OutageDays,
  trouble: Trouble,
  is_restarted: Bool,
) {
  set_time_limit(5m)
  play(() => {
    Sample { id, admin, .. } = Sample()
    wait(1m)
    since = checkpoint()
    set_peer("smtp", trouble.response)
    admin.send(closing_call(id))
    move_closing(admin, open_round(admin), from_now(24h * 300 + 12h))
    wait(24h * days, jumps: 10)
    if is_restarted {
      kill()
      start([])
    }

    set_peer("smtp", :ok)
    wait(3h)
    subjects = since.outgoing_calls("MAIL admin@example.com").map(it => it.header("subject"))
    expected: List<Text> = if days <= 300 {
      ["A giving round is open", "A round has a new closing time", "The awards are in"]
    } else {
      ["A round has too few proposals", "The awards are in"]
    }

    expect subjects.sorted() == expected
    expect mail_to("ann", since).size == if days <= 300 { 3 } else { 1 }
  })
}

test "a letter that's on its way to the relay when the time changes doesn't give the old one" {
  // These are the four commands that come before the letter itself, which can't be called back.
  held_up = "slow(smtp_request, {each(1..=4)})"
  play(() => {
    admin = signed_in("admin")
    id = open_round(admin)
    wait(1m)
    since = simulate(replay: held_up, () => {
      move_closing(admin, id, march(5))
      move_closing(admin, id, march(9))
      checkpoint()
    })

    wait(1h)
    letters = mail_to("admin", since)
    expect not letters.is_empty() and letters.all(letter => letter.contains("March 9"))
  })
}

// There are few days, so that a round is often moved to where it is, or to where it was before.
type Day = Int where 3 <= it <= 5
data Move { day: Day, is_relay_down: Bool }
type Moves = List<Move> where it.size <= 5

test "a member gets a letter for each change of time, and none gives a time that's been replaced" (
  is_down_at_first: Bool,
  moves: Moves,
) {
  play(() => {
    admin = signed_in("admin")
    beginning = checkpoint()
    set_peer("smtp", if is_down_at_first { :down } else { :ok }, optional: true)
    id = open_round(admin)
    var day: Day = 3, changes = 0, since = beginning
    for move in moves {
      wait(20m)
      expect mail_to("admin", since)
        .all(letter => letter.contains("March {day}, 2027 at 18:00 UTC"))
      since = checkpoint()
      move_closing(admin, id, march(move.day))
      set_peer("smtp", if move.is_relay_down { :down } else { :ok }, optional: true)
      if move.day != day { changes += 1 }
      day = move.day
    }

    set_peer("smtp", :ok, optional: true)
    wait(1h)
    expect mail_to("admin", since).all(letter => letter.contains("March {day}, 2027 at 18:00 UTC"))
    expect mail_to("admin", beginning).size == 1 + changes
  })
}
