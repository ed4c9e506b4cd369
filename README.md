# Neighbors' Felling Years

This is a web app in which the owners of adjoining forest parcels plan their felling years together. Cuts that touch count as one clearing until the trees have grown back, so several modest cuts can add up to a large one.

A surveyor records the stands, with their areas, owners and neighbors. The owners agree on their *terms*, which are the largest clearing and the years that a stand takes to grow back. Each then picks years for their own stands, and sees the clearings in every year to come. A year that would break the limit is refused, with the reason and the nearest year that fits. Neighbors can also change their years together in a *joint move*, and a logbook says who did what. NOTES.md has the rules.

## Planning a cut
You need Stet, and Node 22.15 or later. This starts the server with you as its admin, and saves in the folder data/:

    ADMIN_EMAIL=you@example.com ADMIN_PASSWORD=a-long-password stet run

You'll play the surveyor and two owners in turn, in one browser.

1. Open http://127.0.0.1:8080, and sign in with that address and password. Enter Kuusiharju as the name of the forest, and press **Start a forest**.
2. Under **Owners**, add Aino with the address aino@example.com, and Eero with eero@example.com. No mail is set up, so the server prints each invitation in its terminal, with a link that begins `http://127.0.0.1:8080/reset#`.
3. Under **Stands**, press **Record a stand**. Record stand 1 as 3 hectares, and Aino's. Record stand 2 as 2 hectares, and Eero's, and pick stand 1 under "Stands that it touches".
4. Open Aino's link, choose a password, press **Sign in with it**, and sign in as aino@example.com. Open Kuusiharju, and under **Terms** propose 4 hectares and 10 years.
5. Let Eero in by his link in the same way. Open Kuusiharju, press **Read them**, and then **I agree**. Under **Plan**, press **Choose year** for stand 2, pick 2035, and press **Save 2035**.
6. Sign out, and sign in as Aino again. Open Kuusiharju, press **Choose year** for stand 1, and pick 2037. That year is refused:

   > In 2037, stand 1 would join stand 2 (Eero) in one clearing of 5.0 ha. The limit is 4.0 ha. The nearest year that fits is 2045.

7. Press **Try 2045 instead**, and then **Save 2045**.

## Who can do what
- Anyone can join, but sees nothing until a surveyor adds them to a forest. The people in a forest see each other's email addresses, since names are free and two of them can share one.
- Surveyors see everyone's name and address. They can invite owners, and hand a forest over to another surveyor. They're trusted with their forests' records, including who owns what, so the logbook shows each change.
- Admins give out the roles, disable and enable accounts, and can step in for any surveyor. They can demote or disable each other. A server that has never had an admin still starts, but nobody can start a forest on it.

## Limits
These are known, and are meant to stay.
- A forest has up to 500 stands and 100 owners. Areas are in hectares, to two decimals, and regrowth takes 1 to 40 years.
- A surveyor can add themselves as an owner of their own forest, since a second address would defeat a ban. Nothing then stops them from correcting away their own cut, or from taking every stand, removing the other owners and setting the terms alone. Only the logbook shows it.
- A part that's split off to another owner has no year. A cut that was already over the limit or too soon keeps its year in both parts.
- A correction without a sale can erase a felling unasked, even this year's. Recorded fellings alone can go over the limit, and nobody is asked to confirm that.
- The surveyor's tick confirms which cuts a survey breaks, and not the size of their clearings.
- A survey isn't stopped because a neighbor was split meanwhile. Split starts from the saved record, and not from what's typed in the stand's form.
- The year that's suggested for proposed terms goes by those terms alone, so the terms in force may refuse it.
- A demoted surveyor is shut out, but stays named until the forest is handed over. Until then, they have it back if they're promoted.
- Only the server's log tells of mail that couldn't be delivered.

## What's proved
`stet prove --thorough` proves what follows. A year *fits* if it's this year or one of the next 49, comes once its stand has grown back, and never puts the stand in a clearing over the limit. An admin counts as the surveyor here.

These hold for every change to a forest, including any kind that's added later:
- Every year that's chosen fits. Only a stand's owner chooses it, alone or in a joint move that's saved whole once all of its owners have agreed. A move is never altered, and lapses when one of its stands is split or removed, or gets another owner, year or last felling.
- Only the surveyor's records can put a planned cut over the limit or before its stand has grown back, or make either worse, and the surveyor has to confirm each such cut.
- This year's cut only leaves the plan once it's recorded as made, or confirmed as not made, or its stand is removed. No sale takes away this year's recorded felling without that confirmation, and only the surveyor can take back a cut that's been made.
- The terms only change if every owner has agreed to them, each in their own name, and no cut still to come would break them.
- A split shares out just the stand's area and neighbors, and makes no clearing larger in any year.
- Only a forest's owners and its surveyor can read it, and only the surveyor changes its stands, borders and list of owners, apart from the owners' years and their marks that this year's cut is made. Each change adds to its logbook, where no entry is ever altered.

These hold for today's requests, and for the calculations that the server and the page share:
- An owner who has been let into the forest, and has seen their stand as it is, has a year accepted exactly when it fits and any confirmation that it needs is given. There are claims like that for withdrawing a year, marking a cut as made and agreeing to a joint move.
- A year's clearings are whole groups of touching, open stands, with the right areas. The year that's offered is the nearest that fits, and one is offered whenever any does.
- A new stand or a split is saved just as it was sent. A split is only saved if the stand is as the surveyor saw it, and a joint move is only proposed if its stands have the areas that were seen.
- Only an admin disables or enables an account.

`stet prove --list-claims` lists all of the claims.

### Where the proofs stop
- **The limit is held for cuts that are still to come.** Fellings that are recorded as made can add up to a larger clearing.
- **They believe what people say:** the surveyor's records, an owner's mark, and anyone's word that a cut hasn't been made. So without a sale, the surveyor can erase a recorded felling unasked, and then sell the stand in another save. In a joint move, an owner's word stands until the move ends.
- **They go by what a request says was seen or confirmed.** That the page sends just what the person was shown is only tested. A stand that's split and then corrected back to its old area passes as the one that was seen.
- **They take each account's role as given.** That only an admin makes someone a surveyor or an admin isn't proved.
- **They go by accounts, and not by names.** That the right address is shown beside a name is only tested.
- **They guard what's inside a forest,** and not the list of which forests a person is in.
- **The rules for splits cover a change that calls itself one,** as `stands.split` is proved to. Any other change is judged as a correction.
- **They're about changes, from an empty forest onward.** Data from an earlier release may have a cut that's too soon, which the plan then shows.
- **They trust the server's clock, Stet's store and its sign-in,** and say nothing of a call that panics, which saves nothing.

## What's only checked or tested
The rules for every change are also checked as it's saved. Three more are only checked: the daily limit on a person's logbook entries, which can refuse a change that's proved above to be accepted; who may set someone else's name; and that a server doesn't start on saved borders that aren't sound.

`stet test --thorough --scripts`, which needs Chromium, tests the rest:
- An owner is let into their forest, a correction saves what was typed, and a fair record, split, proposal or answer is accepted. src/model.tests plays years of changes against a plain model.
- The limits on stands, owners and joint moves hold, no two stands have one number, and a joint move fits when it's proposed.
- Each refusal and logbook entry says the right thing, and the moves that are suggested to make room for a year agree with a slow search.
- The page draws what it should, asks about this year's cut, and stops a save from a screen that's out of date or has a stand typed and not picked. src/readme.tests follows the example above.
- No reply tells an outsider what's planned, or tells an owner the address of someone who has had no part in their forest.
- Races, lost replies, crashes and restarts come out right, and so does the rest of what's done to accounts.
- No refusal is slow in a forest of 500 stands, which test/largest_forest.mjs runs through the built server.

## Reading the code
Start with share/plan.stet, share/clearings.stet and share/limit.stet, which have the idea. src/ is the server, and site/src/ is the page. AGENTS.md says where the rest is, and how to change it.

The page uses Stet's look, data table, zoomable frame, multi-select, dialogs and toasts. It leaves out widgets/tabs, since a forest's sections are screens with addresses of their own. A joint move's stands are a short list under each owner's answer, and not a table. Nor are a split's neighbors, which are fields of its form. The surveyor's placing map isn't zoomable, since a click there moves the stand and a double click would zoom too.

## Putting it online
Stet's pages are experimental, and `stet doc KNOWN.pages` lists their known bugs.

For a hosting service, run `stet release --verify --target x86_64-linux-gnu` and then `stet deploy docker`, which adds a Dockerfile and out/backup. Ship everything in out/, and give it these settings. `stet doc DEPLOY BACKUPS` has the rest.
- HOST=0.0.0.0 serves other machines, and PORT is 8080 by default. HOSTS lists the names that people call it by, separated by commas, such as notes.example.com or a router's nas.lan or nas.fritz.box. The server refuses any other, apart from an address or a local name such as localhost.
- STET_BEHIND_PROXY=https says that a proxy in front of it handles TLS. With no proxy, as on a local network, set it to `none`. Passwords and cookies then travel unencrypted.
- An earlier release may refuse to start on data that this one has saved, as one from before joint moves does once a move has been proposed. So make a backup before upgrading.
- DATA is the folder that it saves in, which has to be on a disk that lasts. After the first start, set DATA_THERE=1, so that it won't start empty if that disk is missing. Back it up with `out/backup --from FOLDER --to NEW_FOLDER`, and never with cp.
- ADMIN_EMAIL and ADMIN_PASSWORD add an admin. Use an address that's yours, since its mail can reset the password. If no admin can sign in, a new address adds another.
- SMTP is the mail relay's HOST:PORT, and SMTP_LOGIN is user:password@HOST if it needs a login. MAIL_FROM is the sender's address, and SITE_URL is where a mail's links lead.
