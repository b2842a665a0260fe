# Players for the Program

A touring orchestra's reference of what each piece needs on stage. Section leaders record their players and large instruments. The stage manager puts pieces in concert order, and gets a packing list to tick off, what to carry on and off between pieces, a sketch of each setup, and who has yet to answer. Several concerts can be packed as one tour. NOTES.md has the rules.

## Starting it

    ADMIN_EMAIL=you@example.com ADMIN_PASSWORD=a-long-password stet run --watch

Open http://127.0.0.1:8081 and sign in. Invite the leaders from People, name them in their sections under Orchestra, and add some pieces and a program. `stet run` prints the invitations instead of mailing them. The server also starts with no settings, but nobody can sign in until it has had an admin. Admins can demote or disable each other.

    stet prove              # proves the claims
    stet test --scripts     # runs the tests, which need Node 22.15 or later, Chromium and Python
    stet accept             # records the saved types, after they change

## What's proved
For any entries, in src/staging.stet and share/needs.stet:
- A piece's setup is its sections' needs added together, and it lists exactly the sections that are blank. Players who share stands get enough for an odd one out.
- The packing count for each item is the most that any one piece needs.
- Every changeover leaves exactly the next piece's setup, from a bare stage and back to one. It never carries off what isn't there, carries the same thing both ways, or calls for more than was packed.

For every mutation, in src/state.stet:
- Only a section's leaders change its entries, unless the piece or the section itself is being removed. An entry names whoever saved it.
- Only a stage manager or an admin changes sections, pieces and programs.

And in src/entries.stet and share/ordering.stet:
- Filling in, correcting or clearing one entry leaves every other as it was.
- Moving a piece in a running order never drops or repeats one.

The proofs take Stet's store on trust.

## What's checked on every save
No program or entry refers to something that's gone. Only leaders and stage managers add instruments, and only stage managers rename or remove them. A section with no players asks for nothing.

## What's only tested
- Feeding the saved entries and the running order to that arithmetic, and putting names to its answers. test/full_season.py checks that on 300 pieces against sums of its own.
- Everything on the page, including that blanks are marked wherever they affect a figure.
- That a stale screen can't overwrite a newer change, and that races, lost replies and crashes lose nothing.
- That visitors see nothing, and players see no email addresses. No table is private, since the whole orchestra may read every row. Addresses are kept with the accounts.

## Reading the code
Start with src/staging.stet for the arithmetic, src/rows.stet and src/state.stet for the data and its rules, and src/access.stet for who may do what. The other files in src/ export what the screens in site/src/ call, and both sides use share/. src/company.tests is the small orchestra that most tests play with.

The page uses Stet's look, data table, sortable list, dialogs, tabs, menus, toasts, tooltips and comboboxes. It leaves out:
- The table's editable grid, since an entry has a list of instruments and is saved as a whole.
- zoomable, since the stage sketch fits its frame and its numbers are listed as text too.
- diff_view, since a correction is just two short lines.
- panes and shortcuts, since each screen is a page to read or print, with few commands.

## Putting it online
Stet's pages are experimental.

For a hosting service, run `stet release --verify --target x86_64-linux-gnu` and then `stet deploy docker`, which adds a Dockerfile and out/backup. Ship everything in out/, and give it these settings. `stet doc DEPLOY BACKUPS` has the rest.
- HOST=0.0.0.0 serves other machines, and PORT is 8080 by default. HOSTS lists the names that people call it by, separated by commas, such as notes.example.com or a router's nas.lan or nas.fritz.box. The server refuses any other, apart from an address or a local name such as localhost.
- STET_BEHIND_PROXY=https says that a proxy in front of it handles TLS. With no proxy, as on a local network, set it to `none`. Passwords and cookies then travel unencrypted.
- DATA is the folder that it saves in, which has to be on a disk that lasts. After the first start, set DATA_THERE=1, so that it won't start empty if that disk is missing. Back it up with `out/backup --from FOLDER --to NEW_FOLDER`, and never with cp.
- ADMIN_EMAIL and ADMIN_PASSWORD add an admin. Use an address that's yours, since its mail can reset the password. If no admin can sign in, a new address adds another.
- SMTP is the mail relay's HOST:PORT, and SMTP_LOGIN is user:password@HOST if it needs a login. MAIL_FROM is the sender's address, and SITE_URL is where a mail's links lead.
