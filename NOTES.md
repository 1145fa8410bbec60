# Notes

## Rules that always hold
Who may see and do what:
- A **visitor** can read how the method works, and ask to join.
- An **applicant** has asked to join, and sees nothing of the cooperative until the board lets them in.
- A **member** sees each round that has been opened, how many proposals it has, their own proposal, and the result.
- The **board** are members who also draft, open, reschedule, close and cancel rounds, and let in, invite and disable members.
- An **admin** is on the board, and also gives out roles.

Proposals:
1. Nobody is shown another member's proposal, not even the board or an admin. README.md says what a result can give away.
2. Only a member can send a proposal, and only they can change or withdraw it.
3. Each member has at most one proposal in a round, which is their latest. A request that was held up never undoes a later proposal or withdrawal.
4. A proposal divides the whole fund among the round's causes, to the cent.
5. Proposals change only while their round is open, and before its closing time.

Rounds:

6. Only the board changes a round, except that one closes by itself when its time comes.
7. Once a round is opened, its fund and its causes never change, and it's never deleted.
8. A round that's closed or canceled never changes again.
9. A closing time is at least 48 hours away when a round is opened, when one that ran out of time is given more, and when the time is moved earlier. A round closes ahead of its time only with at least as many proposals as members. That number includes the board, admins and unused invitations, even expired ones, but not applicants or disabled people. Only the two numbers are compared.
10. There's no result before closing, and no new one comes from fewer than five proposals.

Awards:

11. The awards are the moving-phantom medians of the proposals that stood at closing. The phantoms are the *ladder* of Freeman and Schmidt-Kraepelin: for n proposals there are n + 1, a nth of the fund apart, which rise at one speed and count as nothing while they're below zero.
12. The awards total the fund, to the cent. So do the averages beside them.
13. A cause that everyone gave nothing gets nothing.
14. If everyone submits the same division, that is the result.

Invitations:

15. Nobody gets in by an invitation whose sender has since been disabled or given a lower role. Each unused one is withdrawn then, and enabling or promoting the sender brings none back. One that was sent again belongs to its latest sender. Those from before senders were recorded belong to nobody, and stay.

## Other rules that a user would notice
- An odd cent goes to the cause that came nearest to it, and in a tie to the one that's listed first. The averages are rounded in the same way.
- A round has 2 to 40 causes whose names differ by more than case, spacing or hidden marks, and a fund of 0.01 to a billion, in one of seven currencies. Several rounds may be open at once.
- A closing time is within a year. An open round's can always be moved later. A round that was opened with less notice, by an earlier release, keeps its time.
- If time runs out with fewer than five proposals, the round takes no more until the board gives it a new closing time. Those that it has still stand.
- A result that was saved from three or four proposals stays, and still shows. The averages show however small the round.
- A proposal counts after its member has left, toward closing early as well as in the result.
- To mend a mistake in an open round, the board cancels it and copies it to a new draft. Proposals aren't copied.
- A blank amount counts as nothing. An entry that isn't an amount has to be mended before the proposal can be scaled or sent.
- Amounts that haven't been sent aren't kept on the device, so the page asks before they're left, though a phone may not at a reload. The board's unsaved form for a round is kept there until it's saved or canceled, or they sign out.
- A proposal that's sent from an out-of-date screen doesn't replace a newer one until its member says so.
- Letting someone in, turning them down, disabling or enabling them or giving them a role is refused if their entry has changed since it was shown.
- Whoever disables or demotes someone is first told how many of that person's invitations will go, if any, counting expired ones. Any that are sent after that go too, and don't hold up the change.
- Members see how many have proposed, as it changes, but not who. Having taken part is no secret that we promise to keep. Someone who is let in later sees the earlier results too.
- Members get an email when a round is first opened, when its closing time changes and when its awards are in, and the board gets one when a round runs out of time. Nobody gets one when a round is canceled, or when someone applies or is let in. Someone who hasn't accepted their invitation gets none of these.
- An email about an open round gives the closing time that stands when it's sent, in UTC. So several that were held up may all give the same one.
