# Neighbors' Felling Years

A felling plan for adjoining forest parcels, which shows when several owners' modest cuts would join into one large clearing.

A surveyor records the stands, with their areas, owners and neighbors, and places them on a sketch map. The owners agree on the largest clearing and the years that a stand takes to grow back. Each then tries years for their own stands, and sees the clearings in every year to come. A year that would break the limit is refused, with the reason and the nearest year that fits. A logbook says who did what. NOTES.md has the rules, and the questions that the brief left open.

## Starting it

    ADMIN_EMAIL=you@example.com ADMIN_PASSWORD=a-long-password stet run --watch

Open http://127.0.0.1:8081, sign in, and start a forest. Add its owners by email, and `stet run` prints their invitations. It needs Node 22.15 or later, and `stet test` needs Chromium too. The server also starts with no settings, but then nobody can start a forest.

- Anyone can join, but sees nothing until a surveyor adds them to a forest.
- Surveyors see everyone's name and address, and can invite and disable owners. They're trusted with their forests' records, including who owns what, so the logbook shows each change.
- Admins give out the roles, can step in for any surveyor, and can demote or disable each other.

## What's proved
For every mutation, including any that's added later (src/state.stet and src/rules.stet):
- Only a stand's owner sets or withdraws its year. The year also goes if the surveyor removes the stand or gives it to someone else.
- A year that's saved hasn't passed, and never puts its stand in a clearing over the limit.
- The terms change only if every owner has agreed to them and no cut still to come would break them. Nobody agrees in another's name.
- Only a surveyor starts a forest. Only its own surveyor or an admin changes its stands, borders and owners, or deletes it. Each stand belongs to one of its owners.

For the functions that the server and the page share (share/):
- A year's clearings are whole groups of touching, open stands, with the right areas, and no open stand is left out.
- The check of a year passes exactly when that year fits. A choice that passes, or a withdrawal, makes no new clearing over the limit, anywhere or in any year.
- The year that's offered is the nearest that fits, and one is offered whenever any fits.

And the functions that let a query read a forest or its logbook only do so for its owners, its surveyor and the admins.

## What's only tested
- That the year an owner asks for is the one that's saved, and what each refusal says.
- That races, lost replies, old screens and restarts come out right, and that no reply tells an outsider what's planned.
- Which year it is in Finland, and that a forest's past cuts then count as made. The proofs above rest on both.
- That the surveyor is asked before a correction puts a planned cut over the limit. They may then save it, so a plan can be over the limit, and shows that it is.
- The logbook. That each change is in it, and that it's never edited, is also checked on every call.
- Everything that the page draws, and accounts. test/largest_forest.mjs runs 500 stands through the built server.

## Reading the code
Start with share/plan.stet, share/clearings.stet and share/limit.stet, which have the idea. src/ is the server, where access.stet says who may do what. site/src/ is the page, where sketch.stet works out the map. After changing a saved type, run `stet accept`.

The page uses Stet's look, data table, zoomable frame, multi-select, dialogs and toasts. It leaves out widgets/tabs, since a forest's sections are screens with addresses of their own. The surveyor's placing map isn't zoomable, since a click there moves the stand and a double click would zoom too.

## Putting it online
Stet's pages are experimental, and `stet doc KNOWN.pages` lists their known bugs.

For a hosting service, run `stet release --verify --target x86_64-linux-gnu` and then `stet deploy docker`, which adds a Dockerfile and out/backup. Ship everything in out/, and give it these settings. `stet doc DEPLOY BACKUPS` has the rest.
- HOST=0.0.0.0 serves other machines, and PORT is 8080 by default. HOSTS lists the names that people call it by, separated by commas, such as notes.example.com or a router's nas.lan or nas.fritz.box. The server refuses any other, apart from an address or a local name such as localhost.
- STET_BEHIND_PROXY=https says that a proxy in front of it handles TLS. With no proxy, as on a local network, set it to `none`. Passwords and cookies then travel unencrypted.
- DATA is the folder that it saves in, which has to be on a disk that lasts. After the first start, set DATA_THERE=1, so that it won't start empty if that disk is missing. Back it up with `out/backup --from FOLDER --to NEW_FOLDER`, and never with cp.
- ADMIN_EMAIL and ADMIN_PASSWORD add an admin. Use an address that's yours, since its mail can reset the password. If no admin can sign in, a new address adds another.
- SMTP is the mail relay's HOST:PORT, and SMTP_LOGIN is user:password@HOST if it needs a login. MAIL_FROM is the sender's address, and SITE_URL is where a mail's links lead.
