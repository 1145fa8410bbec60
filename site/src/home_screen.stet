// The first screen, which lists the rounds.
import icons { Icon }
import ../../src/account
import ../../src/rounds
import ./layout { Shell }

view HomeScreen() at "/" in Shell {
  live listed = await Server.rounds.list()
  live me = await Server.account.me()

  <title>"Rounds · Giving Split"</title>
  <header>
    <hgroup><h1>"Giving rounds"</h1><p>"Decide together where our charity fund goes."</p></hgroup>
  </header>
  if @me?.role == :applicant {
    <div class="empty">
      <Icon name={icons.hourglass}/>
      <h2>"Waiting for the board"</h2>
      <p>
        "They check that each account is a member's. The rounds will appear here once you're in."
      </p>
    </div>
  } else if @listed.is_empty() {
    <div class="empty">
      <Icon name={icons.sprout}/>
      <h2>"No rounds yet"</h2>
      <p>"When the board opens one, you'll divide its fund here."</p>
    </div>
  }
  <ul class="list">
    for round in @listed { <li>{round.plan.title}</li> }
  </ul>
}
