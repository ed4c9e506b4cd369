# Neighbors' Felling Years

A felling plan for adjoining forest parcels, which shows when several owners' modest cuts would join into one large clearing.

A surveyor records the stands, with their areas, owners and neighbors, and places them on a sketch map. They can split a stand in two, if it's too large to plan or a part is sold. The owners agree on the largest clearing and the years that a stand takes to grow back. Each then tries years for their own stands, and sees the clearings in every year to come. A year that would break the limit is refused, with the reason and the nearest year that fits. The page also says whose move would make room, and neighbors can then move their years together, in a joint move that's saved when all of them have agreed. An owner marks this year's cut as made, and is asked before it's dropped from the plan. A logbook says who did what, with each author's email address. NOTES.md has the rules.

## Starting it

    ADMIN_EMAIL=you@example.com ADMIN_PASSWORD=a-long-password stet run --watch

Open http://127.0.0.1:8081, sign in, and start a forest. Add its owners by email, and `stet run` prints their invitations. It needs Node 22.15 or later, and `stet test` needs Chromium too. The server also starts with no settings, but then nobody can start a forest.

- Anyone can join, but sees nothing until a surveyor adds them to a forest.
- The people in a forest see each other's email addresses, since two of them can share a name.
- Surveyors see everyone's name and address, and can invite owners. They're trusted with their forests' records, including who owns what, so the logbook shows each change.
- A surveyor can hand a forest over to another. They may own stands in their own forest, and can add themselves as an owner, since a second address would defeat a ban. Nothing then stops them from correcting away their own cut, or from taking every stand, removing the other owners and setting the terms alone. Only the logbook shows it.
- Admins give out the roles, disable and enable accounts, and can step in for any surveyor. They can demote or disable each other.

## Limits
These are known, and are meant to stay.
- A forest has up to 500 stands and 100 owners. Areas are in hectares, to two decimals, and regrowth takes 1 to 40 years.
- A part that's split off to another owner has no year. A cut that was already over the limit or too soon keeps its year in both parts.
- A correction without a sale can erase a felling unasked, even this year's. Recorded fellings alone can go over the limit, and nobody is asked to confirm that.
- The surveyor's tick confirms which cuts a survey breaks, and not the size of their clearings.
- A survey isn't stopped because a neighbor was split meanwhile. Split starts from the saved record, and not from what's typed in the stand's form.
- The year that's suggested for proposed terms goes by those terms alone, so the terms in force may refuse it.
- A demoted surveyor is shut out, but stays named until the forest is handed over. Until then, they have it back if they're promoted.
- Only the server's log tells of mail that couldn't be delivered.

## What's proved
Here a *survey* is the surveyor's recording or correcting of a stand. A planned cut is *too soon* if it comes before its stand has grown back. A year *fits* if it's this year or one of the next 49, isn't too soon, and never puts its stand in a clearing over the limit. An admin can do whatever a surveyor can.

### For every change, including any kind that's added later
These are in src/state.stet, src/rules.stet and src/harms.stet.

Years and the limit:
- Only a stand's owner sets or withdraws its year, alone or by agreeing to a joint move. The year also goes if the surveyor removes the stand or gives it to someone else.
- Every year that's chosen fits, whether it's chosen alone or in a joint move.
- Only a survey can put a planned cut over the limit, leave it too soon, or make either worse. The surveyor has to confirm that, for each cut and each fault.
- This year's cut only leaves the plan once it's recorded as made, or confirmed as not made, or its stand is removed. That goes for each part of a split. In a joint move, its owner confirms that in proposing or agreeing.
- No sale of a stand or of a part takes away this year's cut, planned or recorded, unless the surveyor confirms that it hasn't been made.
- An owner can only mark their own cut as made, and only if it's planned for this year. That changes no clearing in this or any later year.
- Only the surveyor can take back a cut that's recorded as made, or whose year has passed.

Terms:
- The terms only change if every owner has agreed to them, and no cut still to come would then be over the limit or too soon.
- An owner or the surveyor proposes terms, in their own name. A proposal is never altered or replaced, and only an owner or its maker ends it.
- Nobody agrees in another's name, or takes another's agreement away while the proposal stands.

Joint moves:
- A move is proposed in its maker's own name, and is never altered. Its number is never used again.
- Only the owners of its stands agree to it, each for themselves, and only they can decline or withdraw it.
- A move only changes someone else's year once all of its owners have agreed to just that move. All of its years are then saved together.
- A move lapses when one of its stands is removed or split, or gets another owner, year or last felling. At New Year it lapses exactly when one of its new years has passed, or one of its old years has begun.

Splits:
- The two parts add up to exactly the old area, and touch each other. Each old neighbor touches at least one of them, and no other stand does.
- Both parts keep the trees and the last felling. They keep the planned year too, even if it no longer fits, but a part that changes hands loses it. No other new stand starts with a year.
- Nothing else in the plan changes, and no clearing gets larger in any year.

Records and access:
- Only a forest's owners, its surveyor and the admins can read the forest or its logbook (src/access.stet and src/main.stet).
- Only a surveyor starts a forest. Only its own surveyor deletes it, or changes its stands, borders and owners, apart from what's said above of owners' years and marks.
- Each stand belongs to one of the forest's owners, and each border joins two of its stands. No stand's id is used again, and no cut is recorded as made in a year that's still to come.
- Each change to a forest adds to its logbook. Only someone in the forest writes there, from their own account, and no entry is changed or removed while the forest exists.
- Only an admin disables or enables an account, or deletes one that's disabled (src/main.stet and src/people.stet).

### For the requests that there are today
- When an owner who has been let into the forest has seen their stand as it is:
  - Their year is accepted exactly when it fits, and the stand then has that year.
  - Their withdrawal is accepted exactly when there's a cut still to come, and the stand then has no year.
  - If either would drop this year's cut, it also takes their word that the cut hasn't been made.
  - Their mark is accepted exactly when the cut is still to come this year.
- A cut only counts as confirmed not made if the request said so, of this year's cut of that stand. In a joint move, one answer covers all of the sender's own cuts for this year.
- An open joint move plays no part in whether an owner's own choice is accepted.
- A joint move is only proposed or saved at once if each of its stands still has the area that the request says was seen. So one that was sent before a split is refused after it, unless the stand has been corrected back to just that area.
- The last agreement to a move saves just that move's years, and so does proposing a move of one's own stands alone. Any other proposal or answer leaves the plan as it was.
- An owner's first agreement to an open move of their stands is accepted exactly when it has any confirmation that it needs and, if it's the last, the move fits.
- A new stand is saved with just the details and neighbors that were sent, and a removed one is gone.
- A split is only saved if the stand's record, year and neighbors are as the surveyor saw them. It's saved with just the new part and the neighbors that were sent.
- The surveyor is only asked to confirm a broken cut if the survey breaks it or makes it worse.

### For the calculations that the server and the page share
These are in share/.
- A year's clearings are whole groups of touching, open stands, with the right areas, largest first. Each open stand is in exactly one.
- The check of a year passes exactly when that year fits, and the reason that it gives otherwise is true. If it names a clearing, that's in the first of the cut's years that's over the limit.
- The check of a joint move passes exactly when each of its years fits, with all of them in place.
- A choice that passes, or a withdrawal, makes no new clearing over the limit, anywhere or in any year.
- The list of years that fit has just those. The year that's offered is the nearest of them, and one is offered whenever any fits.
- A survey sets that stand's details and borders to just what it says. Neither a survey nor a removal changes another stand, or a border between two others.
- A split can be worked out exactly when the stand exists and would keep at least 0.01 ha.
- The year changes at midnight, two hours ahead of UTC. A cut whose year has passed then becomes the stand's last felling, and nothing else in the plan changes.

### Where the proofs stop
- **The limit is held for cuts that are still to come.** Fellings that are recorded as made can add up to a larger clearing.
- **They believe what people say:** the surveyor's records, an owner's mark, and anyone's word that a cut hasn't been made. So without a sale, the surveyor can erase a recorded felling unasked, even if they own the stand. They can then sell it in another save. In a joint move, an owner's word stands until the move ends.
- **They go by what a request says was seen or confirmed.** That the page sends just what the person was shown is only tested. A confirmation names cuts and faults, and not how far over the limit they are.
- **They take each account's role as given.** That only an admin makes someone a surveyor or an admin isn't proved.
- **They go by accounts, and not by names,** which people can change and share. That the right address is shown beside a name is only tested.
- **They guard what's inside a forest,** and not the list of which forests a person is in.
- **The rules for splits cover a change that calls itself one,** as `stands.split` is proved to. Any other change is judged as a survey.
- **They're about changes, from an empty forest onward.** Data from an earlier release may have a cut that's too soon, which the plan then shows.
- **They trust the server's clock, Stet's store and its sign-in,** and say nothing of a call that panics, which saves nothing.

## What's checked at run time
The rules for every change to a forest are also checked as it's saved. These are only checked, and not proved:
- Nobody adds more than 2,000 entries to a forest's logbook in a day. Past that, a change is refused even where it's proved above to be accepted.
- Someone else's name is only set by an admin, or by a surveyor of every forest that they're in.
- A server doesn't start on saved rows whose borders aren't sound, as from a backup or another release.

## What's only tested
- That an owner is let into their forest, and that a fair survey, split, proposal of terms or of a joint move, agreement to terms or declining of a move is accepted. That a correction saves what was typed. src/model.tests plays years of choices, marks, corrections, splits, joint moves and new terms against a plain model.
- The limits of 500 stands and 100 owners, and that no two stands have one number. That a joint move fits when it's proposed, has 2 to 10 stands and changes each one's year, and that an owner has five open at most.
- That the page stops a save when it should. A stand's form waits for typed neighbors to be picked, an agreement is stopped once after a swap, and a joint move's form remembers the areas that it showed. src/neighbors_field.tests, src/swaps.tests and src/move_and_split.tests try these in many orders.
- The ways to make room, which site/src/room.tests compares with a slow search of every cut and year.
- What each refusal and logbook entry says, including that a cut was confirmed as not made, or that a move has lapsed.
- That owners learn no address of anyone who has had no part in their forest.
- That races, lost replies, old screens and restarts come out right, that a crash saves a split whole or not at all, and that no reply tells an outsider what's planned.
- Everything that the page draws, including the questions about this year's cut, the warning to the surveyor, the notices, the previews and where the map's labels go, and the rest of what's done to accounts. test/largest_forest.mjs runs 500 stands through the built server, and checks that no refusal is slow.

## Reading the code
Start with share/plan.stet, share/clearings.stet and share/limit.stet, which have the idea, and then share/joint.stet and share/splitting.stet. src/ is the server, where access.stet says who may do what, and rules.stet how a forest may change. site/src/ is the page, where sketch.stet works out the map, room.stet the ways to make room, and endings.stet when an agreement is stopped. After changing a saved type, run `stet accept`.

The page uses Stet's look, data table, zoomable frame, multi-select, dialogs and toasts. It leaves out widgets/tabs, since a forest's sections are screens with addresses of their own. A joint move's stands are a short list under each owner's answer, and not a table. Nor are a split's neighbors, which are fields of its form. The surveyor's placing map isn't zoomable, since a click there moves the stand and a double click would zoom too.

## Putting it online
Stet's pages are experimental, and `stet doc KNOWN.pages` lists their known bugs.

For a hosting service, run `stet release --verify --target x86_64-linux-gnu` and then `stet deploy docker`, which adds a Dockerfile and out/backup. Ship everything in out/, and give it these settings. `stet doc DEPLOY BACKUPS` has the rest.
- HOST=0.0.0.0 serves other machines, and PORT is 8080 by default. HOSTS lists the names that people call it by, separated by commas, such as notes.example.com or a router's nas.lan or nas.fritz.box. The server refuses any other, apart from an address or a local name such as localhost.
- STET_BEHIND_PROXY=https says that a proxy in front of it handles TLS. With no proxy, as on a local network, set it to `none`. Passwords and cookies then travel unencrypted.
- An earlier release may refuse to start on data that this one has saved, as one from before joint moves does once a move has been proposed. So make a backup before upgrading.
- DATA is the folder that it saves in, which has to be on a disk that lasts. After the first start, set DATA_THERE=1, so that it won't start empty if that disk is missing. Back it up with `out/backup --from FOLDER --to NEW_FOLDER`, and never with cp.
- ADMIN_EMAIL and ADMIN_PASSWORD add an admin. Use an address that's yours, since its mail can reset the password. If no admin can sign in, a new address adds another.
- SMTP is the mail relay's HOST:PORT, and SMTP_LOGIN is user:password@HOST if it needs a login. MAIL_FROM is the sender's address, and SITE_URL is where a mail's links lead.
