# Reviews

## 2027-01-08, of commit 8195f15
Two small bugs. I found no wrong award, no lost proposal, and no screen or route that shows another member's proposal.

### Bugs
1. **On a phone, a long fund is printed over the figure beside it.**
   - Input: open a round of 1,000,000 Swiss francs with a smallest grant of 300,000, and view it in Chromium at 390 pixels wide, open or closed.
   - Right answer: both can be read, since they're the terms that a member proposes by, and NOTES.md allows a fund of up to a billion in this currency.
   - What it did: the end of "CHF 1,000,000.00" and the start of "CHF 300,000.00" are drawn on top of each other, and the page is 418 pixels wide. A fund of CHF 25,000 already runs into a smallest grant of CHF 500. $1,500,000 just fits.
2. **A round can still be opened with a cause listed twice, if the list comes from an early release.**
   - Input: with commit 5ea076f, save a draft and a closed round whose causes include "Food bank" and "Food&nbsp;&nbsp;bank" (two spaces). Start today's server on that data. Open the draft, or copy the closed round and open the copy, without saving its form.
   - Right answer: a refusal. NOTES.md says that a round's causes have names that "differ by more than case, spacing or hidden marks", and the same plan as a new draft gets "That cause is already listed."
   - What it did: both were opened, so members would split their backing between two entries for one cause.

### For the owner to decide
Each of these is as README.md or NOTES.md has it, or follows from the method, but could hurt someone. I ran each. The fund is $1,000, and there are five proposals.
1. **Whole amounts can award cents, and then gives away every proposal.** With three causes, everyone presses Split evenly and sends. Their pages say "The awards will be in whole amounts", but the awards are 333.34/333.33/333.33. That breaks the ticket's first "must hold", and tells each member what all the others sent. It's the first question in NOTES.md.
2. **Close now can shut out a member who hasn't proposed.** Five of six members propose, and closing is refused. One of the five is disabled, as when they leave, and now it closes, though the sixth still had two days. The board can also disable the sixth, close the round, and enable them again.
3. **A bluff can pay once there's a smallest grant.** README.md's example is right. The member who wants 500/500/0/0 gets 473.68/315.79/210.53/0 by saying so, and 571.43/428.57/0/0 by sending 0/0/0/1000. So one extreme proposal took all $210.53 from the third cause.
4. **A cause that most members backed with the smallest grant can get nothing.** That grant is 300, with no limits. Three send 400/300/300/0, and two 400/300/0/300. The awards are 571.43/428.57/0/0.
5. **A cause can get less than every member proposed for it.** There are six causes. Everyone gives the first 500, and 125 each to four of the others, each leaving out a different one. The first gets 375. That's the ladder's true answer, but neither README.md nor "How it works" warns of it.
6. **A result can be one member's whole proposal.** Two send 1000/0, two 0/1000, and one 512.34/487.66. The awards are 512.34/487.66. The averages, 502.47/497.53, would also let the other four work it out.
7. **Whole amounts can't be used on a fund with cents.** A draft for $1,000.50 is saved, but won't open. It's the second question in NOTES.md.

### What I tried
- **The count, on the built server.** 1,222 drawn rounds had 5 to 17 members sending at once, 2 to 40 causes, funds from a few cents to a billion, limits, smallest grants and many ties. Their medians, awards and averages all matched a model in exact fractions that I wrote from NOTES.md. Of those, 89 dropped a cause and 609 were rounded. Another 278 drafts were refused, just those for which no proposal was possible. The results were the same after a `kill -9`.
- **Size.** With 40 causes and a billion, Close now took 1.5 seconds for 20,000 members, and 3.3 for 40,000. A plan with every text at its longest, in emoji, was saved, edited and opened.
- **Accounts.** A stranger and a member on routes that aren't theirs, a repeated request, and two people with one request key. Inviting someone who has an account or outranks the sender, an expired invitation, and a reset link for an invitation whose sender was then disabled. Two people in one browser, and a session that ends on a proposal's page.
- **Mail and upgrades.** A relay that refused or put off up to 20 of 61 addresses, where the rest still got their letters. A new ADMIN_EMAIL at a restart. Data from commit 5ea076f, with a draft, an open round, a closed one and an unused invitation.
- **The page, in scenes and in Chromium.** Sums with commas, points, spaces and signs, and closing times across a change of clocks. Two editors of one draft, and dialogs left open while their round or proposal changed. A reload, a lost reply, being offline, and a proposal that arrives just after closing. Names like `=1+1` and `<b>` in the chart and the download, sorting the table, and 200 random steps on each of five screens.

I didn't try a damaged data folder or a restored backup. Rounds closed by themselves only in scenes, and not on the built server.

## 2027-01-08, a second review, of commit df49f5d
Two more small bugs. The code is as it was above, so those two stand as well. Again I found no wrong award, no lost proposal, and no screen or route that shows another member's proposal.

### Bugs
1. **On a phone, the board can't read the address of someone who asks to join.**
   - Input: two people create accounts named "Margaret Richardson", one as margaret.richardson@example.com and one as margaret.richardson@example.org. Open People in Chromium at 390 pixels wide.
   - Right answer: both addresses in full. The card tells the board to "check that each belongs to the cooperative, and has no other account here". Anyone can type any name, so the address is all that they have to go by.
   - What it did: the two rows look the same, each with "margaret.richardson…" beside Let in. Hovering or pressing shows no more, and the search doesn't find applicants. So the board may let in a stranger, who then has a proposal in every round.
2. **If mail is down for over three days, members are never told that a round is open.**
   - Input: in a scene, take the relay down on March 1, open a round, and move its closing time to March 25. Bring the relay back after 80 or 96 hours, and wait ten days.
   - Right answer: the letters arrive late, as they do after 48 or 70 hours. NOTES.md says that members get them, and README.md only that a relay that's down "shortens the notice". The round still has three weeks to run.
   - What it did: the member got neither letter, and the round's page didn't tell the board. If the owner is content with three days, then NOTES.md and README.md should give that limit.

### For the owner to decide
I ran each of these. The fund is $1,000.
1. **One person on the board can close a round at will, and read the first proposal.** There are six members, and only Ann has proposed, 123.45/654.32/222.23. Bo, who isn't an admin, invites bo+0@ to bo+4@ at his own domain, sends 1000/0/0 as each, and disables them. They then count as proposals but not as members, so Close now works. The awards are 777.78/111.11/111.11, and the averages, 853.91/109.05/37.04, give him Ann's amounts to within two cents. README.md trusts "the board", but this takes only one of them, and he needn't touch a real member's account.
2. **Restoring older data can give a round a second result, and give away a proposal.** Five propose, the stopped server's data is copied, a sixth sends 900/70/30, and the round closes at 400/383.33/216.67. Started on the copy, the server at once closes it again, at 400/400/200, and emails "The awards are in" again. The board has no chance to give it more time. Any member who saw both results can work out 900.04/69.98/29.98 from the averages. README.md recommends backups, and doesn't warn of this.
3. **A real member who has asked to join can miss a round, with nobody told.** The board gets no email about an applicant, and the round's page doesn't mention them, so Close now worked while one was waiting. Someone who is let in during a round gets no email that they're in, or that it's open.
4. **Nobody is emailed when a round is canceled.** A member's last letter still gives its closing time, and their proposal isn't carried to a copy.
5. **A printed result has the reader's own proposal,** in the chart and the table. The download leaves that out because files get passed around, and printouts do too.

### What I tried
- **Closing on time, on the built server.** Commit 5ea076f opened rounds that were due within seconds, and today's server took over its data. Ten members sent 16,493 proposals across twelve closing times, through four `kill -9`s. Each round counted just the last proposals that were saved in time, and matched my own model to within a cent. A round with four stalled.
- **Damaged data.** Each of the store's files was removed, and each but its spare room was also emptied, cut in half, cut near its end and given a flipped bit. The server either refused to start or had the same rounds, people and proposals. It also refused a second server on the folder and an older release, and worked through a link.
- **Upgrades with a tab left open.** Pages from 5ea076f and cc10655 were told to reload, and couldn't clear Whole amounts or open a round without showing it.
- **Accounts.** Writes that were held half-sent while their admin was disabled or demoted were all refused, though a held read of People was still answered. Two admins demoted each other at once 40 times, and one always stayed. I also tried a board's query attached to a member's request, a post from another site, odd spellings of an address, and joining while invited. Refused amounts weren't logged.
- **The page, in Chromium.** Amounts typed in eight locales, sliders by mouse and keyboard, double clicks on rows that move up, typing during a send, nine tabs, and Back after signing out. No unsent amount was in the browser's storage. A draft's unsaved form survived dragging, reloads, and someone else's reordering or deleting it. I viewed the screens from 320 to 1,200 pixels wide, and one each in dark colors and print styles.
- **Size.** With 20,000 invitations, People opened in under 1.5 seconds, and disabling their sender withdrew them all in 0.8.

I couldn't try `out/backup` or the Dockerfile, or have the release verified, since this copy of Stet lacks those tools. I used no browser but Chromium.
