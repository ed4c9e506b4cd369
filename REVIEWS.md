# Reviews

## 2027-01-09, of f4f12ea
I found one small bug, and nothing wrong with the limit, joint moves or splits.

### Bug: a sale can take away this year's recorded cut without the confirmation
The terms are 4 ha and 10 years, and it's 2027. Aino's stand 1 (3 ha) touches Eero's stand 2 (2 ha).

- **Input:** Aino plans stand 1 for 2027, marks that cut as made, and plans its next cut for 2070. In one save of the stand's form, Sanna gives it to Liisa and clears "Last felled".
- **Right answer:** it's refused until she confirms that the cut hasn't been made. NOTES.md says that in giving a stand away, the surveyor has to confirm that "if the same save takes away the record of this year's cut". The same save is refused if Aino hasn't yet planned 2070.
- **What it did:** the form only warned that 2070 would go, and the save was accepted with no confirmation. Eero's 2028 for stand 2 was then accepted, which makes 5 ha of open ground. The logbook has "now Liisa's, no longer planned for 2070, not felled". I saw the save both on the page and on the built server.

It's small, since Sanna has to clear the field herself, and could do that unasked in a save of its own.

### For the owner to decide
I saw each of these. No rule forbids them, but each could hurt someone.

1. **Should the list for handing a forest over show addresses?** It has names alone. The surveyor Outi renamed herself Olli, and the list read "Admin, Olli, Olli". Sanna picked the wrong one, and lost the forest to Outi at once. The logbook only says "handed the forest over to Olli".
2. **Should a joint move be refused if one of its stands was split after the proposer looked?** Eero's stand 1 (4 ha) is planned for 2030. He moves it to 2040, together with another stand of his, just after 3 ha of it is split off as 1b. That's saved, with 1 ha in 2040 and 3 ha still in 2030. A single choice from such a screen is refused, and a move that was already open lapses.
3. **Should the surveyor be told when a neighbor that they've picked is split?** Sanna's form for a new stand had stand 1 as its neighbor when an admin split 1b off that. Her save wasn't stopped, and the new stand touches only stand 1. If it lies against 1b, a clearing is hidden.
4. **Should a tick still count once the breach has grown?** Sanna corrected an open stand to 3 ha, and ticked the warning that this puts the cut beside it over the limit. She then changed it to 30 ha. The warning, which gives no size, was the same, and the tick stayed.
5. **Should the surveyor be asked when recorded fellings alone go over the limit?** Recording two touching stands as felled made a clearing of 5.4 ha under a limit of 4 ha, with no question and no notice. That year's list of clearings does say "Over the limit".

### What I tried
- **The built server, against a separate model:** 3,600 random choices, marks, withdrawals, splits and joint moves, five at a time, with 36 kills and the same calls sent again after each. No planned cut went over the limit, no area was lost, and all 264 refusals that I compared offered the right year. The page in Chromium agreed with that model on 101 stands' years and 2,723 bars.
- **Access and input:** a stranger, another forest's surveyor, another forest's logbook cursor, inviting staff again, a surveyor giving roles, odd numbers, areas and addresses, and the daily limit. The server won't start on a data file that's cut short, and says why.
- **The page:** double clicks, lost replies, Back, reload and New Year during a split, changes by others while a question is open, and random steps from six screens. Pressing Split on a stand's form drops what was typed there and not saved.
- **499 stands, all but one planned:** the slowest screen opened in 1.2 s, and trying a year took up to 0.6 s.

I didn't try a real mail relay, or an upgrade from an earlier release.
