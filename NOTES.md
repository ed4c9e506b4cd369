# Notes

## Open questions
None.

## Rules that must always hold
Who may see and do what:
- Only a forest's owners, its surveyor and the admins can see it.
- Owners learn no email address of anyone who has had no part in their forest.
- Nobody but an admin disables or enables an account.
- Only a surveyor or an admin can start a forest.
- Only a forest's surveyor records its stands, their neighbors and its owners, but for an owner's mark that this year's cut is made. An admin can step in for any surveyor.
- Only a stand's owner can choose, move or withdraw its felling year, and their agreement to a joint move counts as their choice. Not even an admin can, though the surveyor can remove the stand.
- A stand that changes hands loses its planned year, so nobody is held to another person's choice. So does a part that's split off to another owner.
- Every stand belongs to one of the forest's owners.
- Nobody can agree to terms in someone else's name, or take away someone else's agreement.
- A proposal is never altered or replaced. It stands until it comes into force, an owner turns it down, or its maker withdraws it.
- No agreement is saved for a proposal or a joint move that was replaced under the person's eyes, until they've been told.
- Each change to a forest is in its logbook, and nothing there is changed or removed while the forest exists. Only someone in the forest writes there, from their own account.

The limit:
- A stand is open from its felling year until it has grown back. Felled in 2030 with 10 years to grow back, it's open from 2030 to 2039.
- Touching stands are one clearing for as long as they're open, whoever owns them. So are stands that are joined through other open ones.
- If one stand touches another, the other touches it. A border is saved once, with the lower id first, and only between two stands that exist.
- A neighbor that's typed in a stand's form is never silently left out.
- No felling year is saved that would put its stand in a clearing larger than the limit, in any year. A clearing of exactly the limit is allowed.
- When two owners' choices together break the limit, the earlier save stands. The later is refused, and told the year, the stands, their owners and the nearest year that fits.
- The year that's offered is the nearest one that fits.
- No change puts a planned cut over the limit, or before its stand has grown back, or makes either worse, except a survey in which the surveyor has confirmed just that, for that cut.
- The terms change only when every owner has agreed to the same proposal, and no planned cut would break it, by being over the limit or by coming before its stand has grown back.
- No felling year is saved that comes before its stand has grown back, or more than 49 years after this one.
- Nobody can choose a year until there are terms.
- Nobody can choose a year that has passed, or take back a cut whose year has passed.
- A cut planned for this year is only dropped once it's recorded as made, or confirmed as not made, or its stand is removed. That goes for each part of a stand that's split.
- No sale takes away this year's cut, planned or recorded, without the surveyor's word that it hasn't been made.
- An owner can only mark their own cut as made, and only if it's planned for this year. Doing so changes no clearing in this or any later year, and no owner can take back a cut that's been made.

Joint moves:
- A joint move saves all of its years or none, and only once the owner of each of its stands has agreed to just that move.
- A saved move puts no cut over the limit or before its stand has grown back, and makes none worse.
- No joint move is saved or proposed for a stand that was replaced or split under its proposer's eyes, until they've been told.
- An open move changes no clearing, and no answer to anyone's own choice of a year. It holds up no survey or new terms either.
- A move is never altered. Only the owners of its stands answer it, each for themselves. Not even an admin can.
- A move lapses for good when one of its stands is removed or split, changes hands, gets another planned year or last felling, or loses its year. It also lapses at a New Year after which one of its old or new years has passed, or one of its old years is this year.

Splits:
- The two parts add up to exactly the old area, and each old neighbor still touches at least one of them.
- A split is saved whole or not at all, and makes no clearing larger in any year.

## Other rules
- The year changes at midnight in Finland.
- A cut whose year has passed counts as made. If it wasn't, the surveyor corrects the stand's record.
- A stand has one planned year at a time: this year, or one of the 49 after it. It can't be felled again until it has grown back.
- A confirmed survey may leave a cut over the limit or too soon, as when a storm opens a stand or a felling is recorded late. The cut keeps its year, and the plan flags it until an owner moves a cut.
- A stand's form saves nothing while "Stands that it touches" holds text that hasn't been picked, and says so beside that field. "Stands to move" holds up a joint move in the same way. Spaces alone don't count.
- The surveyor is only asked about cuts that a survey newly breaks or makes worse. A cut is worse if its clearing is larger in any year that it's over the limit, or if it's too soon and its stand's last felling moves later. One tick confirms all that the warning names, and they're asked again if it has come to name another.
- Of two years that are equally near, the later is offered, since the trees go on growing.
- A stand that's larger than the limit can't be planned. Its owner is told to ask the surveyor to split it.
- Whoever may correct a stand may split it, starting from its form. They give the new part's number, area and place. It has the same owner, unless they pick another of the forest's. The other part keeps the old number, place and owner, and the rest of the area.
- Both parts keep the stand's trees and last felling, and its planned year unless the part changes hands. That's the same cut on the same ground, and not a new choice. So one that was over the limit or too soon keeps its year in both parts, the plan flags each that still is, and nobody is asked to confirm it again.
- The two parts touch each other. Each of the stand's neighbors touches the part that the surveyor says, or both, which is what the form starts with. A split adds no other neighbor.
- A split is refused, with the reason, if either part would be under 0.01 ha, the number is taken, a neighbor would touch neither part, or the forest has 500 stands. It's also refused if the stand's record, year or neighbors have changed since the surveyor saw them.
- One logbook entry gives both parts' numbers, areas, owners and neighbors.
- An owner can withdraw any year that hasn't passed, unless that cut is recorded as made.
- A stand whose owner marks its cut as made is just as if the surveyor had recorded that felling, and the logbook says who marked it. Only a correction by the surveyor undoes it.
- To move or withdraw a cut that's still to come this year, its owner has to confirm that it hasn't been made. Cuts in later years ask nothing. It's the year of the save that counts, and a confirmation is for one year's cut.
- The page then asks whether the cut has been made. If it has, that only marks it, and the year that was being tried is still to be saved.
- To give such a stand to another owner, or a part of it, the surveyor has to record it as felled this year, or confirm that the cut hasn't been made. From the form for a split, recording it as felled is a correction of the whole stand, which is saved straight away.
- The surveyor also has to confirm that whenever a sale clears or backdates a felling that's recorded for this year, whatever is planned.
- The logbook records each such confirmation. One that wasn't needed is ignored.
- A tried year that would be over the limit gets up to three ways to make room, or word that no single move would. Each moves one other cut that's still to come, whoever owns it, to the year nearest its present one at which both cuts fit. The shortest comes first, and then the lowest stand number. A stand's saved year gets none, since a joint move has to change it.
- An owner proposes a joint move of 2 to 10 stands, at least one their own, and has then agreed to it. Each gets a year that it doesn't have now. With all of them in place, each has to fit as a single choice does. A proposal is refused if one of its stands has another owner, year or last felling than the proposer saw.
- It's also refused if one of its stands has been removed or has another area, as after a split, since the proposer added it to their form. They're told the old area and the new, and their next press goes by the stands as they now are.
- The other owners are asked by a notice in the forest and on their home screen. Any of them can decline, even after agreeing, and the proposer can withdraw it. Either ends it.
- The last agreement checks the move again, and saves it. If it no longer fits, that agreement is refused and isn't kept, and the move stays open, shown as not fitting. An earlier agreement is accepted even then.
- A move whose stands are all the proposer's is saved straight away.
- An owner can have five of their own proposals open in a forest, and a stand can be in any number. One that's saved straight away is never open, so it doesn't count.
- A stand's old year in a move is its cut that's still to come. One whose cut is recorded as made has none, so New Year doesn't make a move lapse for that cut.
- An owner whose cut for this year is in a move has to confirm that it hasn't been made, in proposing or agreeing. The page asks about each such stand in turn. Marking one as made makes the move lapse. The confirmation doesn't run out, and stands until that move ends.
- Everyone in a forest sees each open move, with its years and who has agreed, and can preview it on the map and the bars.
- Joint moves are numbered within their forest. The logbook has each proposal, answer and saved move, with its stands, years and confirmations. A save that makes one lapse says so in its own entry. A lapse at New Year has no entry.
- The logbook says when a survey takes a planned year away, or breaks a planned cut.
- Terms need every owner's agreement, so one who never answers holds up a change.
- Any owner, or the surveyor, can propose terms. An owner who proposes them has agreed to them. A forest has one proposal at a time. If the only owner who hadn't agreed is removed, one of the others still has to put it into force.
- If someone else ends a proposal or a joint move that awaits an owner's answer on their open screen, their next agreement on that screen is stopped once, with the reason, however much later it comes. A double click is one press. If the server has already refused their agreement for that reason, that was the stop.
- What an owner ends on that screen themselves stops nothing, and nor does a move that their own agreement or mark makes lapse. Their answer in another tab counts as someone else's, as does a lapse at New Year. A proposal that's made again by the same person, with the same terms, before the screen has shown it gone, counts as the same one.
- The surveyor can record a cut that was made this year or earlier, but never a later one.
- Names are free, and two people can share one. Everyone in a forest sees each person's email address beside their name in the list of owners with its surveyor, in the lists of who has agreed to a proposal or a joint move, in the surveyor's choice of a stand's owner, and as the author of each logbook entry. That includes an author who has left, or an admin who stepped in. The surveyor also sees addresses in the list for handing over, and that entry gives the new surveyor's. The map, refusals and the text of other entries have names alone.
- An owner who is added later comes in under the terms that are in force.
- An owner can't be removed while they have stands, and a forest can't be deleted while it has owners.
- A surveyor may own stands in their own forest, and can add themselves as an owner. They're trusted with its records, and a second address would defeat a ban.
- Inviting someone again sends a new link. It changes their name only if the sender is an admin, or surveys every forest that they're in, so any surveyor can rename an invited owner who is in none.
- An invitation can only be deleted while that person is in no forest. If the account is disabled, only an admin can delete it, since its address could then be invited afresh.
- The list of people offers only what its reader can do, and says who is disabled.
- A surveyor can hand a forest over to another.
- One person can make up to 2,000 changes and notes in a forest each day, by UTC, so that nobody can fill the server.
- Areas are in hectares, to two decimals. A forest has up to 500 stands and 100 owners, and regrowth takes 1 to 40 years.
- On a phone, choosing a stand brings its years into view.
- A clearing's area tag never covers a stand's number or year. Where the map has no room for it, it lies under them.
- The map is a sketch. Only the recorded areas and neighbors decide what's a clearing.
