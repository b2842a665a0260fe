# Players for the Program

This web app tells a touring orchestra what to put on the truck, and what to carry on and off the stage between pieces.

Section leaders record how many players and which large instruments they need for each piece. The stage manager puts the pieces in concert order, and gets a packing list to tick off and a list of changeovers. Both say which sections have yet to answer, so a blank is never mistaken for nobody. A concert can borrow what its hall lends, and several concerts can be packed as one tour. SPEC.md is the owner's brief, and NOTES.md has the rules.

## Trying it
Start the server from this folder. It saves in data/, and begins empty if that isn't there.

    ADMIN_EMAIL=admin@example.com ADMIN_PASSWORD=a-long-password stet run

Open http://127.0.0.1:8080, and sign in with that address and password. You're called Admin, and in this example you're both the stage manager and the only leader.

1. Go to **Orchestra** and press **New section**. Name it Violins, and have them read from "a stand between two". Under Leaders, type Admin and press Enter. Then save it.
2. Add a second section, called Percussion, in the family Percussion. Have them sit on "nothing, they stand", and make Admin their leader too. Then add Timpani under Large instruments.
3. Go to **Repertoire** and add a new piece: Overture, by Rossini. Fill in Violins with 12 players. Fill in Percussion with 1 player, pick Timpani, and change its count to 2.
4. Add another piece: Serenade, by Elgar. Fill in Violins with 15 players, and leave Percussion blank.
5. Go to **Programs** and add a new program called York. Under "Add a piece…", pick Overture and then Serenade.
6. Open its **Packing list** tab. It asks for 15+ chairs, 8+ stands and 2+ timpani, and says "Still waiting for Percussion, so these counts may grow."
7. Go to **My entries** and press **Mark tacet**, which says that Percussion doesn't play in Serenade.

York's packing list is now final. It packs the most that either piece needs of each item:

| Item    | Pack | On the truck | Overture | Serenade |
|---------|-----:|:------------:|---------:|---------:|
| Chairs  |   15 |      ☐       |       12 |       15 |
| Stands  |    8 |      ☐       |        7 |        8 |
| Timpani |    2 |      ☐       |        2 |        – |

Its **Changeovers** tab tells the crew what to do between the two pieces. They carry off 2 × Timpani, and carry on 3 chairs and 1 stand.

For a real orchestra, press "Start with a symphony orchestra" while there are no sections, invite the leaders from **People**, and name them in their sections. `stet run` prints each invitation instead of mailing it.

## What's proved
`stet prove` shows that these hold for any data and any call that doesn't panic. The proofs stop at the server's replies, and take Stet's store, sign-in and accounts on trust.

- **The packing list is right.** For each item, it counts the most that any one piece needs, with all of that piece's sections added together. At every concert, what the list says to bring and what may be borrowed from the hall are enough for each piece. With one fewer of anything that's brought, some piece would be short. This holds for a tour too.
- **Every changeover leaves exactly the next piece's setup,** from a bare stage and back to one. None carries off what isn't there, or carries the same thing both ways.
- **A blank is never taken for nobody.** A packing list or a changeover names exactly the blank sections that it rests on. It's called final just when the orchestra has sections, none of them is blank in its pieces, and each concert on the list has a piece.
- **People change only what's theirs.** Only a section's leaders change its entries, unless the piece or the section itself is being removed. Only a stage manager or an admin changes sections, pieces, programs, halls and tours, or ticks off the packing.
- **One person's edit doesn't undo another's.** Saving an entry stores what its leader sent and changes no other entry, and "Mark the rest tacet" fills in only its own section's blanks. An edit to an entry, a section, a piece, a program's details or a hall is refused if it didn't begin from the latest saved value.
- **Nothing is left pointing at what has been removed.** No change leaves an entry, a program, a hall or a tour naming a piece, a section, an instrument, a hall or a concert that's gone. The exceptions are what an entry said before its correction, and a program's tick from an old release, which may name a removed instrument.

The claims themselves say more than this. Most are at the top of the query or mutation that they're about, and those on every change are in src/state.stet.

Two rules aren't proved, but are checked on every save. A section with no players asks for nothing, and only a stage manager sets someone else's name.

## What's only tested
- Nothing that the page draws, prints or sends is proved. Tests read the figures back from the screen, the print layout and the spreadsheet, and check that an unfinished or out-of-date figure is marked. The print layout is tested at the width of upright A4, but isn't split into sheets.
- The counts to pack and to carry are proved as numbers. The rest of each reply is only tested, mostly against a plain model of generated seasons. That includes wording such as "3 chairs", the order of lines, the number of players, the chairs and stands that are shown for one section, and the corrections.
- Tests alone show that a form displays someone else's change before it saves over it, and that forms and pickers lose nothing on a slow signal.
- They also show that a stage manager's valid changes are accepted, that a name can't be used twice, and that a refusal names what's in the way. Removing a piece or a section is refused if its entries have changed meanwhile, which is noticed by a fingerprint that's only tested.
- That races, lost replies and crashes lose nothing is tested in simulation. So are invitations, that a visitor sees nothing, and that players and leaders are sent nobody's email address.
- test/full_season.py runs 300 pieces and a tour of 200 halls through the built server.

## Working on it

    stet run --watch        # rebuilds as you edit, and serves on port 8081
    stet prove              # proves the claims
    stet test --scripts     # runs the tests, which need Node 22.15 or later, Chromium and Python
    stet accept             # records the saved types, after they change

Start with src/staging.stet for the arithmetic, src/rows.stet and src/state.stet for the data and its rules, and src/access.stet for who may do what. Most of the other files in src/ export what the screens in site/src/ call, and both sides use share/.

The claims are worded in terms of src/facts.stet and src/specs/, and src/proofs/ has only the steps of proofs. A module's tests are beside it, those that cross modules are in src/scenes/, and the helpers that they share are in src/testing/. src/scenes/readme.tests follows the example above. AGENTS.md says what to keep in mind when you change something.

The page uses Stet's look, data table, sortable list, dialogs, tabs, menus, toasts, tooltips and comboboxes. It leaves out:
- The table's editable grid, since an entry has a list of instruments and is saved as a whole.
- The table's cards on a phone, since a packing list is read down its Bring column. Its totals and ticks are narrowed to fit instead.
- zoomable, since the stage sketch fits its frame and its numbers are listed as text too.
- diff_view, since a correction is just two short lines.
- panes and shortcuts, since each screen is a page to read or print, with few commands.

## Putting it online
Stet's pages are experimental. Back up before installing the release that added halls, since earlier ones refuse the data that it saves.

For a hosting service, run `stet release --verify --target x86_64-linux-gnu` and then `stet deploy docker`, which adds a Dockerfile and out/backup. Ship everything in out/, and give it these settings. `stet doc DEPLOY BACKUPS` has the rest.
- HOST=0.0.0.0 serves other machines, and PORT is 8080 by default. HOSTS lists the names that people call it by, separated by commas, such as notes.example.com or a router's nas.lan or nas.fritz.box. The server refuses any other, apart from an address or a local name such as localhost.
- STET_BEHIND_PROXY=https says that a proxy in front of it handles TLS. With no proxy, as on a local network, set it to `none`. Passwords and cookies then travel unencrypted.
- DATA is the folder that it saves in, which has to be on a disk that lasts. After the first start, set DATA_THERE=1, so that it won't start empty if that disk is missing. Back it up with `out/backup --from FOLDER --to NEW_FOLDER`, and never with cp.
- ADMIN_EMAIL and ADMIN_PASSWORD add an admin, and nobody can sign in until there has been one. Use an address that's yours, since its mail can reset the password. Admins can demote or disable each other. If none can sign in, a new address adds another.
- SMTP is the mail relay's HOST:PORT, and SMTP_LOGIN is user:password@HOST if it needs a login. MAIL_FROM is the sender's address, and SITE_URL is where a mail's links lead.
