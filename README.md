# Players for the Program

A touring orchestra's reference of what each piece needs on stage. Section leaders record their players and large instruments, and can mark all of their blanks tacet at once. The stage manager puts pieces in concert order, and gets a packing list to tick off, what to carry on and off between pieces, a sketch of each setup, and who has yet to answer. A concert borrows what its hall lends, and brings the rest. Several concerts can be packed as one tour, which can be saved and ticked off. NOTES.md has the rules.

## Starting it

    ADMIN_EMAIL=you@example.com ADMIN_PASSWORD=a-long-password stet run --watch

Open http://127.0.0.1:8081 and sign in. Invite the leaders from People, name them in their sections under Orchestra, and add some pieces and a program. `stet run` prints the invitations instead of mailing them. The server also starts with no settings, but nobody can sign in until it has had an admin. Admins can demote or disable each other.

    stet prove              # proves the claims
    stet test --scripts     # runs the tests, which need Node 22.15 or later, Chromium and Python
    stet accept             # records the saved types, after they change

## What's proved
The proofs stop at the server's replies, so nothing that the page draws, prints or sends is proved. They're about calls that don't panic, and take Stet's store, sign-in and accounts on trust.

The figures, whatever has been saved. The claims are on the queries that the screens call, and src/facts.stet says what the rows mean. They cover each count as a number. Putting it into words, as in a changeover's "12 chairs", is only tested.
- A piece's setup is its sections' needs added together. Players who share stands get enough for an odd one out. Each section has a line with what its leader saved, or else a blank.
- A program's or a tour's packing list has one line for each item, and its Need is the most that any one of its pieces needs. A piece's column gives what it needs, and a concert's what it must bring. A program's or a saved tour's list shows its own ticks.
- At every concert, what it may borrow and what the list says to bring cover each of its pieces. With one fewer of anything, some piece would be short. A concert may borrow only what its hall lends of that very item, and nothing that's marked "Bring our own".
- At a concert with a hall, From hall and Bring add up to Need. From hall is called final just when the list is, or when no more could be borrowed. A list is said to borrow just when one of its concerts has a hall.
- The changeovers follow the running order, from a bare stage and back to one, and each leaves exactly the next piece's setup. None carries off what isn't there, or carries the same thing both ways.
- A packing list or a changeover names exactly the blank sections that it rests on. A changeover or a piece is called finished just when the orchestra has sections and none of them is blank in it.
- A packing list or one of its columns is called finished just when all of its pieces are, and each of its concerts has a piece. The list names exactly the concerts that have no pieces, and says whether there are sections. A tour leaves out a concert that has been removed, and its list says which concerts it was asked for.
- The numbers of blanks for a piece, a program and a leader all count the same thing: a section with no entry. A tacet is never one. For "Mark the rest tacet", a leader is sent exactly the blanks of the sections that they lead.
- Every piece has a sheet, every program a packing list and changeovers, and every saved tour a packing list. The repertoire lists every piece, and the list of programs every program.

Every change, including any kind that's added later. These are in src/state.stet:
- Only a section's leaders change its entries, unless the piece or the section itself is being removed. An entry names whoever last changed it.
- Only a stage manager or an admin changes sections, pieces, programs, halls, marks, tours and ticks, or renames or removes an instrument. A leader may also add one.
- No entry or running order is left naming a piece, a section or an instrument that's gone, and a server won't start on rows that do. What an entry said before its correction may still name one.
- No program is left with a hall that's gone, or a tour with a concert that's gone. No change leaves a hall, a mark or a tick naming an instrument that's gone, though a program's tick from an old release may already do so.

Particular changes:
- Filling in, correcting, marking tacet and clearing each change the one entry, and leave every other as it was. A leader is refused only if their screen is behind, the piece has gone, or the entry isn't valid. It isn't if it's empty, is over a field's limit, asks for things with no players, or has an instrument that's unknown or given twice.
- Only a section's leaders can mark the rest tacet. Each piece that the page names, if it exists and is still blank, gets a tacet in their name that isn't a correction. Nothing else changes: no other entry or blank, no tick, and no piece's needs.
- Editing an entry, a section, a piece, a program, an instrument, a hall, a tour's name or one's own name saves what the form sent, less any instrument that a hall lends 0 of. It's refused unless the page had the latest saved value. Whether the person was shown that value isn't proved.
- Editing an entry, a section, a piece, a program, an instrument, a hall or a tour changes no other of its kind. A program's form leaves its running order and ticks alone.
- A new program, hall or tour is saved as the form sent it. The program has the running order that was copied, or none, and no ticks or marks. The tour has just those of its concerts that exist, and no ticks. That a new section, piece or instrument is saved as it was sent is only tested.
- A piece that's added to a running order goes last, and one that's moved lands where it was dropped. The others keep their order, as they do when one is taken out. None of that changes the program's ticks, or another program.
- A piece, a section, a program, an instrument, a hall or a tour is only removed if the page had its latest version, and no other of its kind goes with it. Ticks and marks aren't compared. Entries are compared by a fingerprint, which is only tested.
- Removing a piece or a section takes only its own entries. A concert that's removed leaves every tour, and an instrument takes its marks with it. Nothing else about those tours or programs changes.
- A tick changes only its own item's count, on its own program or tour. A mark changes only its own item at its own concert.
- Adding, changing or removing a hall, giving a program one, and marking an item change no ticks, sections, entries or running orders. So they change no setup or changeover, nor whether a list is final.
- Adding a concert to a tour, or taking one out, leaves the others. Neither that nor renaming the tour changes a tick, and removing a tour takes only its own ticks.
- Disabling someone takes them off every section that they lead. That they can't be named again while they're disabled isn't proved.
- Inviting an address that already has an account sets nobody's role, and no invitation changes a section or its leaders. The only other way to set a role is from a person's menu.

## What's checked on every save
A section with no players asks for nothing. Only a stage manager sets someone else's name.

## What's only tested
- The rest of each reply: the names, wording and order of its lines, each section's own chairs and stands, the number of players, the corrections, where the intermissions fall, a leader's own list, the lists of halls and tours, a concert's venue outside a packing list, and that a hall or a mark adds no line. src/scenes/season.tests compares most of those with a plain model over generated seasons, and test/full_season.py runs 300 pieces and a tour of 200 halls through the built server.
- Everything on the page, including its own totals, that blanks and concerts with no pieces are marked wherever they affect a figure, that the warning and the spreadsheet give the right reasons, that the printed page and the spreadsheet have the screen's figures, that a tick records Bring, that a line fits across a phone, how headings and a hall's loans wrap there, that a form sends all that was entered in it, and that "Mark the rest tacet" asks first and sends just the blanks that it counted.
- That a list says it's out of date, and gives no spreadsheet, until it has caught up with a change. That a form shows someone else's change before it saves over it or clears it. That a picker offers nothing until it has its list, and that a slow reply changes nothing that's typed. These scenes use the orchestra in src/testing/orchestras.tests, and go through each change, field and picker that there is today.
- That every column of a packing list or the Sections tab is on upright A4. That's tested in Chromium's print layout, which isn't split into sheets.
- That a stage manager's valid changes are accepted, that a refusal names what's in the way, and that no two sections, instruments, pieces, halls or tours share a name.
- That a first invitation gives the role on the form. That a second is accepted or refused as it should be, whatever the address's capitals, and sends a new link, takes the new name and reports the role that's kept.
- That the 64-bit fingerprint of a piece's or a section's entries changes when they do.
- That races, lost replies and crashes lose nothing, and that a crash leaves all of the rest marked tacet or none. That rests on the store, which saves each mutation whole.
- That visitors see nothing, who may manage accounts, and that no reply to a player or a leader depends on someone's email address. No table is private, since the whole orchestra may read every row. Addresses are kept with the accounts.

## Reading the code
Start with src/staging.stet for the arithmetic, src/rows.stet and src/state.stet for the data and its rules, and src/access.stet for who may do what. The other files in src/ export what the screens in site/src/ call, and both sides use share/. src/proofs/ has only the steps of proofs. src/testing/ has the orchestras and helpers that the tests share.

The page uses Stet's look, data table, sortable list, dialogs, tabs, menus, toasts, tooltips and comboboxes. It leaves out:
- The table's editable grid, since an entry has a list of instruments and is saved as a whole.
- The table's cards on a phone, since a packing list is read down its Bring column. Its totals and ticks are narrowed to fit instead.
- zoomable, since the stage sketch fits its frame and its numbers are listed as text too.
- diff_view, since a correction is just two short lines.
- panes and shortcuts, since each screen is a page to read or print, with few commands.

## Putting it online
Stet's pages are experimental. Back up before installing the release that added halls, since earlier ones refuse the data that it saves.

For a hosting service, run `stet release --verify --target x86_64-linux-gnu` and then `stet deploy docker`, which adds a Dockerfile and out/backup. Ship everything in out/, and give it these settings. `stet doc DEPLOY BACKUPS` has the rest.
- HOST=0.0.0.0 serves other machines, and PORT is 8080 by default. HOSTS lists the names that people call it by, separated by commas, such as notes.example.com or a router's nas.lan or nas.fritz.box. The server refuses any other, apart from an address or a local name such as localhost.
- STET_BEHIND_PROXY=https says that a proxy in front of it handles TLS. With no proxy, as on a local network, set it to `none`. Passwords and cookies then travel unencrypted.
- DATA is the folder that it saves in, which has to be on a disk that lasts. After the first start, set DATA_THERE=1, so that it won't start empty if that disk is missing. Back it up with `out/backup --from FOLDER --to NEW_FOLDER`, and never with cp.
- ADMIN_EMAIL and ADMIN_PASSWORD add an admin. Use an address that's yours, since its mail can reset the password. If no admin can sign in, a new address adds another.
- SMTP is the mail relay's HOST:PORT, and SMTP_LOGIN is user:password@HOST if it needs a login. MAIL_FROM is the sender's address, and SITE_URL is where a mail's links lead.
