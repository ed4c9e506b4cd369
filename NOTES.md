# Notes

## Open questions
None.

## Rules that must always hold

### Access
- Only a forest's owners, its surveyor and the admins can see it, and owners learn no email address of anyone who has had no part in their forest.
- Only a surveyor starts a forest, and only its own surveyor records its stands, their neighbors and its owners. An admin can step in for any surveyor, and nobody but an admin disables or enables an account.
- Each change to a forest is in its logbook, and nothing there is changed or removed while the forest exists. Only someone in the forest writes there, from their own account.

### Stands
- Every stand belongs to one of the forest's owners. A stand or a part that changes hands loses its planned year, so nobody is held to another person's choice.
- If one stand touches another, the other touches it. A border is saved once, with the lower id first, and only between two stands that exist.
- A split is saved whole or not at all, and makes no clearing larger in any year. The two parts add up to exactly the old area and touch each other. Each old neighbor touches at least one of them, and no other stand does.

### Years and the limit
- A stand is open from its felling year until it has grown back. Felled in 2030 with 10 years to grow back, it's open from 2030 to 2039. Stands that touch, or are joined through other open ones, are one clearing for as long as they're open, whoever owns them.
- Only a stand's owner chooses, moves or withdraws its year, alone or by agreeing to a joint move. Not even an admin can, though the surveyor can remove the stand.
- A year is only saved if it fits, and none does until there are terms. It has to be this year or one of the next 49, come once the stand has grown back, and never put the stand in a clearing larger than the limit. Exactly the limit is allowed.
- When two owners' choices together break the limit, the earlier save stands. The later is refused, and told the year, the stands, their owners and the nearest year that fits.
- No change puts a planned cut over the limit, or before its stand has grown back, or makes either worse, except a survey in which the surveyor has confirmed just that, for that cut.

### This year's cut
- A cut that's planned for this year only leaves the plan once it's recorded as made, or confirmed as not made, or its stand is removed. That goes for each part of a split. A sale also needs that confirmation to clear or backdate a felling that's recorded for this year, whatever is planned.
- An owner can only mark their own cut as made, and only if it's planned for this year. That changes no clearing in this or any later year. No owner can take back a cut that's recorded as made, or whose year has passed.

### Terms
- The terms change only when every owner has agreed to the same proposal, and no planned cut would then be over the limit or come before its stand has grown back. Nobody agrees in someone else's name, or takes away someone else's agreement.
- A proposal is never altered or replaced. It stands until it comes into force, an owner turns it down, or its maker withdraws it.

### Joint moves
- A joint move is never altered, and only the owners of its stands answer it, each for themselves. Not even an admin can. It saves all of its years or none, and only once each of those owners has agreed to just that move.
- An open move reserves nothing. It changes no clearing and no answer to anyone's own choice, and holds up no survey or new terms.
- A move lapses for good when one of its stands is removed or split, changes hands, gets another planned year or last felling, or loses its year. It also lapses at a New Year after which one of its old or new years has passed, or one of its old years is this year.

### What was on the screen
- Nobody agrees to a proposal or a joint move that was replaced under their eyes, or proposes or saves a move of a stand that was replaced or split under their eyes, until they've been told.
- A neighbor that's typed in a stand's form is never silently left out.

## Other rules

### Years
- The year changes at midnight in Finland. A cut whose year has passed then counts as made, and if it wasn't, the surveyor corrects the stand's record.
- A stand has one planned year at a time, which its owner can withdraw while that cut is still to come.
- Of two years that are equally near, the later is offered, since the trees go on growing. The owner of a stand that's larger than the limit is told to ask the surveyor to split it.
- A tried year that would be over the limit gets up to three ways to make room, or word that no single move would. Each moves one other cut that's still to come, whoever owns it, to the year nearest its present one at which both cuts fit. The shortest comes first, and then the lowest stand number. A stand's saved year gets none, since a joint move has to change it.

### This year's cut
- A mark leaves the stand just as if the surveyor had recorded that felling, and only the surveyor's correction undoes it.
- An owner who moves or withdraws this year's cut is asked whether it has been made. In proposing or agreeing to a joint move, they're asked about each such stand of theirs in turn. A yes only marks the cut, so the year that was being tried is still to be saved, and an open move of that stand lapses.
- A surveyor who sells such a stand, or a part of it, is asked the same. On the form for a split, a yes is a correction of the whole stand, which is saved straight away.
- It's the year of the save that counts, and a confirmation is for one year's cut. One that's given for a joint move stands until that move ends, and one that wasn't needed is ignored.

### Surveys
- The surveyor can record a cut that was made this year or earlier, but never a later one.
- They're only asked about the cuts that a survey newly breaks or makes worse. A cut is worse if its clearing is larger in any year that it's over the limit, or if it's too soon and its stand's last felling moves later. One tick confirms all that the warning names, and they're asked again if it has come to name another.
- A cut that's broken in that way, as by a storm or a felling that's recorded late, keeps its year. The plan flags it until an owner moves a cut.

### Splits
- The surveyor splits a stand from its form, and gives the new part's number, area and place, and another of the forest's owners if it's sold. The other part keeps the old number, place and owner, and the rest of the area. Each neighbor touches both parts, unless the surveyor picks one.
- Both parts keep the stand's trees and last felling, and its planned year unless the part is sold. That's the same cut on the same ground, so nobody is asked to confirm one that was broken already, and the plan flags each part that still is.
- A split is refused, with the reason, if either part would be under 0.01 ha, the number is taken, a neighbor would touch neither part, or the forest has 500 stands.

### Terms
- Any owner, or the surveyor, can propose terms, and a forest has one proposal at a time. An owner who proposes them has agreed to them.
- An owner who never answers holds up a change. If the only one who hadn't agreed is removed, one of the others still has to put the terms into force. An owner who is added later comes in under those that are in force.

### Joint moves
- An owner proposes a move of 2 to 10 stands, at least one their own, and has then agreed to it. Each stand gets a year that it doesn't have now. With all of them in place, each has to fit as a single choice does.
- A move whose stands are all the proposer's is saved straight away. Apart from those, an owner can have five proposals open in a forest, and a stand can be in any number.
- Moves are numbered within their forest. Everyone there sees each open one, with its years and who has agreed, and can preview it on the map and the bars. Its other owners are asked by a notice in the forest and on their home screen. Any of them can decline, even after agreeing, and the proposer can withdraw it. Either ends it.
- The last agreement checks the move again. If it no longer fits, that agreement is refused and isn't kept, and the move stays open, shown as not fitting. An earlier agreement is accepted even then.
- A stand's old year in a move is its cut that's still to come. One whose cut is recorded as made has none, so New Year doesn't make a move lapse for that cut.

### Screens that are out of date
- If someone else ends a proposal or a joint move that awaits an owner's answer on their open screen, their next agreement there is stopped once, with the reason, however much later it comes. Their own answer in another tab counts as someone else's, and so does a lapse at New Year. A double click is one press, and if the server has already refused their agreement for that reason, that was the stop.
- Nothing is stopped by what an owner ends on that screen themselves, or by a move that their own agreement or mark makes lapse. A proposal that's made again by the same person, with the same terms, before the screen has shown it gone, counts as the same one.
- A joint move is refused if one of its stands has another owner, year or last felling than the proposer saw. It's also refused if one has been removed or has another area, as after a split, since they added it to their form. They're told the old area and the new, and their next press goes by the stands as they now are.
- A split is refused if the stand's record, year or neighbors have changed since the surveyor saw them.

### The logbook
- An entry says when a cut was confirmed as not made, when a survey takes a planned year away or breaks a planned cut, and when a save makes a joint move lapse. A lapse at New Year has no entry.
- A split's one entry gives both parts' numbers, areas, owners and neighbors. Each proposal, answer and saving of a joint move gives its stands, years and confirmations.
- One person can make up to 2,000 changes and notes in a forest each day, by UTC, so that nobody can fill the server.

### People
- Everyone in a forest sees each person's email address beside their name in the list of owners with its surveyor, in the lists of who has agreed, and as the author of each logbook entry, even one who has left or an admin who stepped in. The surveyor also sees addresses in choosing a stand's owner or a new surveyor, and a handover's entry gives the new surveyor's. The map, refusals and the text of other entries have names alone.
- An owner can't be removed while they have stands, and a forest can't be deleted while it has owners.
- Inviting someone again sends a new link. It changes their name only if the sender is an admin, or surveys every forest that they're in, so any surveyor can rename an invited owner who is in none.
- An invitation can only be deleted while that person is in no forest. If the account is disabled, only an admin can delete it, since its address could then be invited afresh.
- The list of people offers only what its reader can do, and says who is disabled.

### The page
- A stand's form saves nothing while "Stands that it touches" holds text that hasn't been picked, and says so beside that field. "Stands to move" holds up a joint move in the same way. Spaces alone don't count.
- The map is a sketch, and only the recorded areas and neighbors decide what's a clearing. A clearing's area tag never covers a stand's number or year. Where the map has no room for it, it lies under them.
- On a phone, choosing a stand brings its years into view.
