# Notes

## Open questions for the owner
Please answer the first three before a real round.
- **Are three proposals enough to keep them private?** With one, the result would be that member's proposal. With two, each member could work out the other's from the average. So a round needs three to be counted. But a median is often someone's own amount, and with two causes the awards may well be one member's whole proposal. Say that three members give the first of two causes $600, $512.34 and $100, out of $900. It gets $512.34, and with the average, the first member can infer both of the others' proposals, though not whose is whose. A higher minimum would help, and so would leaving out the averages in a small round. In any round, all the others together can work out the last proposal.
- **May one person on the board close a round early?** They may, with no notice and no quorum. So three people who propose first can divide the whole fund. And by inviting one made-up member and closing at three proposals, that person can work out a real member's to within a few cents. The board can also disable members before they've proposed. It's trusted to do none of this. The alternatives are a closing time that can only move later, a quorum, or a second person's approval.
- **Should the number of proposals show while a round is open?** It does, within a second. So someone who knows when a member is at their screen can tell that they proposed, which puts a name to what a small round gives away. It could be hidden until closing, but then the board couldn't follow the turnout.
- **Which moving phantoms?** The name covers a family of methods. The brief's phantoms "slide upward together", so this is the *ladder* of Freeman and Schmidt-Kraepelin. For n proposals there are n + 1 phantoms, a nth of the fund apart, which rise at one speed and count as nothing while they're below zero. Another member of the family, such as independent markets, would give other awards. With this one, members who each give everything to one cause share the fund by their numbers, just as averaging would.
- **Should a proposal count after its member has left?** It does. Otherwise the board could change a result, or single out a proposal, by disabling people. But someone who is given a second account in mid-round then counts twice, even if the first is disabled.

## Rules that always hold
Who may see and do what:
- A **visitor** can read how the method works, and ask to join.
- An **applicant** has asked to join, and sees nothing of the cooperative until the board lets them in.
- A **member** sees each round that has been opened, how many proposals it has, their own proposal, and the result.
- The **board** are members who also draft, open, reschedule, close and cancel rounds, and let in, invite and disable members.
- An **admin** is on the board, and also gives out roles.

Proposals:
1. Nobody is shown another member's proposal, not even the board or an admin. The questions above say what a result can give away.
2. Only a member can send a proposal, and only they can change or withdraw it.
3. Each member has at most one proposal in a round, which is their latest. A request that was held up never undoes a later proposal or withdrawal.
4. A proposal divides the whole fund among the round's causes, to the cent.
5. Proposals change only while their round is open, and before its closing time.

Rounds:

6. Only the board changes a round, except that one closes by itself when its time comes.
7. Once a round is opened, its fund and its causes never change, and it's never deleted.
8. A round that's closed or canceled never changes again.
9. There's no result before closing, and none from fewer than three proposals.

Awards:

10. The awards are the moving-phantom medians of the proposals that stood at closing.
11. The awards total the fund, to the cent. So do the averages beside them.
12. A cause that everyone gave nothing gets nothing.
13. If everyone submits the same division, that is the result.

## Other rules that a user would notice
- An odd cent goes to the cause that came nearest to it, and in a tie to the one that's listed first. The averages are rounded in the same way.
- A round has 2 to 40 causes whose names differ by more than case, spacing or hidden marks, and a fund of 0.01 to a billion, in one of seven currencies. Several rounds may be open at once.
- A closing time is in the future, and within a year. The board can move it either way, or close early.
- If time runs out with fewer than three proposals, the round takes no more until the board gives it a new closing time. Those that it has still stand.
- To mend a mistake in an open round, the board cancels it and copies it to a new draft. Proposals aren't copied.
- A blank amount counts as nothing. An entry that isn't an amount has to be mended before the proposal can be scaled or sent.
- Amounts that haven't been sent aren't kept on the device, so the page asks before they're left, though a phone may not at a reload. The board's unsaved form for a round is kept there until it's saved or canceled, or they sign out.
- A proposal that's sent from an out-of-date screen doesn't replace a newer one until its member says so.
- Letting someone in, turning them down, disabling or enabling them or giving them a role is refused if their entry has changed since it was shown.
- Members see how many have proposed, but not who. Someone who is let in later sees the earlier results too.
- Members get an email when a round is first opened and when its awards are in, and the board gets one when a round runs out of time. Nobody gets one when a round is rescheduled or canceled, or when someone applies or is let in.
