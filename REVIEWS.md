# Reviews

## 2027-01-09, of f4f12ea
I found one small bug, and nothing wrong with the limit, joint moves or splits.

### Bug: a sale can take away this year's recorded cut without the confirmation
The terms are 4 ha and 10 years, and it's 2027. Aino's stand 1 (3 ha) touches Eero's stand 2 (2 ha).

- **Input:** Aino plans stand 1 for 2027, marks that cut as made, and plans its next cut for 2070. In one save of the stand's form, Sanna gives it to Liisa and clears "Last felled".
- **Right answer:** it's refused until she confirms that the cut hasn't been made. NOTES.md says that in giving a stand away, the surveyor has to confirm that "if the same save takes away the record of this year's cut". The same save is refused if Aino hasn't yet planned 2070.
- **What it did:** the form only warned that 2070 would go, and the save was accepted with no confirmation. Eero's 2028 for stand 2 was then accepted, which makes 5 ha of open ground. The logbook has "now Liisa's, no longer planned for 2070, not felled". I saw the save both on the page and on the built server.

It's small, since Sanna has to clear the field herself, and could do that unasked in a save of its own.

### For the owner to decide
I saw each of these. No rule forbids them, but each could hurt someone.

1. **Should the list for handing a forest over show addresses?** It has names alone. The surveyor Outi renamed herself Olli, and the list read "Admin, Olli, Olli". Sanna picked the wrong one, and lost the forest to Outi at once. The logbook only says "handed the forest over to Olli".
2. **Should a joint move be refused if one of its stands was split after the proposer looked?** Eero's stand 1 (4 ha) is planned for 2030. He moves it to 2040, together with another stand of his, just after 3 ha of it is split off as 1b. That's saved, with 1 ha in 2040 and 3 ha still in 2030. A single choice from such a screen is refused, and a move that was already open lapses.
3. **Should the surveyor be told when a neighbor that they've picked is split?** Sanna's form for a new stand had stand 1 as its neighbor when an admin split 1b off that. Her save wasn't stopped, and the new stand touches only stand 1. If it lies against 1b, a clearing is hidden.
4. **Should a tick still count once the breach has grown?** Sanna corrected an open stand to 3 ha, and ticked the warning that this puts the cut beside it over the limit. She then changed it to 30 ha. The warning, which gives no size, was the same, and the tick stayed.
5. **Should the surveyor be asked when recorded fellings alone go over the limit?** Recording two touching stands as felled made a clearing of 5.4 ha under a limit of 4 ha, with no question and no notice. That year's list of clearings does say "Over the limit".

### What I tried
- **The built server, against a separate model:** 3,600 random choices, marks, withdrawals, splits and joint moves, five at a time, with 36 kills and the same calls sent again after each. No planned cut went over the limit, no area was lost, and all 264 refusals that I compared offered the right year. The page in Chromium agreed with that model on 101 stands' years and 2,723 bars.
- **Access and input:** a stranger, another forest's surveyor, another forest's logbook cursor, inviting staff again, a surveyor giving roles, odd numbers, areas and addresses, and the daily limit. The server won't start on a data file that's cut short, and says why.
- **The page:** double clicks, lost replies, Back, reload and New Year during a split, changes by others while a question is open, and random steps from six screens. Pressing Split on a stand's form drops what was typed there and not saved.
- **499 stands, all but one planned:** the slowest screen opened in 1.2 s, and trying a year took up to 0.6 s.

I didn't try a real mail relay, or an upgrade from an earlier release.

## 2027-01-09, a second review, of 3aa450e
I looked where the review above didn't, and found two bugs, both on the page. The code hasn't changed, so that review's bug and questions still stand.

### Bug 1: neighbors that are typed and not picked are dropped, and the stand is saved without them
The terms are 4 ha and 10 years. Aino's stand 1 is 3 ha, and Eero has stand 2.

- **Input:** on the form for a new stand, the surveyor enters stand 4, of 2.5 ha, as Liisa's. She types `1, 2` in "Stands that it touches", as the table of stands writes neighbors, and presses Enter.
- **Right answer:** the stand is saved as touching 1 and 2, or else isn't saved, and she's told to pick them. Only the recorded neighbors decide what's a clearing, so one that's lost hides a clearing.
- **What it did:** the list under the field said "No matches", but Enter saved the stand with no neighbors, and the page said "Stand 4 is recorded." Aino's 2030 for stand 1 and Liisa's 2030 for stand 4 were then both accepted, which is 5.5 ha. The `1, 2` stayed in the field for the next stand. Typing just `1`, which does match, and clicking "Record stand" also saved a stand with no neighbors. I saw both in Chromium, on the built server.

The form does point out the stands that the new one lies against on the sketch, but that doesn't stop the save either.

### Bug 2: "I agree" goes to a proposal that has just replaced the one that was read
Aino, Eero and Liisa own a forest, and Aino has proposed 5 ha and 10 years. Eero has that open on the Terms screen, with his pointer on "I agree".

- **Input:** Aino withdraws it and proposes 50 ha and 10 years, and Liisa agrees. Half a second later Eero clicks, without having moved his pointer.
- **Right answer:** his click is stopped once, and he's told that the proposal has changed. The terms need every owner's agreement to the same proposal (NOTES.md), and he was agreeing to 5 ha. A stand's form does stop in that way, when someone else's change has just been drawn in it.
- **What it did:** "5.0 ha" became "50.0 ha" above the same button, with no notice, and his click put 50 ha into force. Going back takes every owner's agreement, including Aino's. His click was also accepted when there were three seconds between the withdrawal and the new proposal. I saw both in Chromium, on the built server.

The new figures were on his screen, so this takes bad timing, or an owner who has looked away since reading them.

### For the owner to decide
I saw each of these. No rule forbids them, but each could mislead someone.

1. **Should the year that's suggested for proposed terms also fit those in force?** The terms are 4 ha and 10 years, and 3 ha and 5 years are proposed. Eero's stand 2 (2 ha, 2030) touches stand 1 (2 ha, 2030) and stand 3 (3 ha, 2040). He's told that 2035 is the nearest year that would fit the proposal. When he tries it, it's over the limit, and he's offered 2030 again. He isn't told of 2050, which fits both.
2. **Should a demoted surveyor get their forests back if they're promoted again?** NOTES.md says that they lose them. They're shut out at once, but the owners are still given their name as the surveyor, and the logbook has no entry. Made a surveyor again, they had the forest back.
3. **Should the surveyor be told when an invitation can't be delivered?** The relay refused one address for good, and couldn't take `äijä@example.com`. Both owners were added and listed as invited, and only the server's log said that their mail wasn't sent. An owner who never signs in holds up the terms.

### A slip in README.md
It says that an earlier release won't start on data that this one has saved. All four that I tried did start on it, after a split. One from before joint moves refused data in which a move had been proposed. `stet doc STORE-MIGRATIONS.going` says that a release only refuses if it would lose something, so this does no harm.

### What I tried
- **Upgrades** from ed427f1, 6a3e9ed, da45d82 and f55f9af, each after a clean stop and after a kill. The plan, the logbook, a proposal, sessions, an unused invitation and an open joint move all came through, and a call that was sent again got its first answer.
- **Mail,** through a small SMTP relay on loopback, with no TLS or login: bad addresses among good ones, a relay that hangs or is down, and a kill with mail waiting. No save waited for the relay, and all 61 invitations that were held up arrived.
- **Open tabs** of people who are demoted, disabled, removed or replaced as surveyor, and Back after signing out. None showed anything more of the forest.
- **Real mouse, touch and keyboard input:** double clicks where Decline, Turn down or Withdraw takes the button's place, double taps on Agree, a Finnish browser, and a decimal comma typed in the middle of a number. In scenes, I also tried Back to a half-filled survey or a ticked warning, and the tables' searches.
- **The server's settings:** a second server on the same data, DATA_THERE with no data, another site's request, an unknown host, and an owner's address as ADMIN_EMAIL. Each was refused.
- **499 stands with 20 owners and 100 open joint moves:** each screen that I timed opened within 0.6 s, and a key press in a stand's form took 0.4 s.

`stet release` passed. I couldn't try its `--verify`, `stet deploy docker` or out/backup, since this toolchain leaves out what they need.
