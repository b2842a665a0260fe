# Notes

## Open questions
None.

## Rules that always hold
Who may see and do what:
- A visitor sees nothing but the sign-in form. People join only by invitation.
- A player sees every piece, entry, program, hall, mark and tour, and changes none of them.
- A section leader is anyone whom a stage manager has named for a section. They fill in, correct and clear its entries, and may add to the list of instruments.
- A stage manager keeps the pieces, programs, sections, instruments, halls, marks and tours, ticks off the packing, and invites players.
- A stage manager edits entries, or marks the rest tacet, only as a named leader, and may name themselves.
- An admin is a stage manager who also gives out roles.
- Inviting someone again never changes their role or the sections that they lead.
- Only stage managers and admins see email addresses.

What the orchestra relies on:
- The packing count for each item is the most that any one piece needs. A piece's sections are added together before the most is taken. No piece is ever short, and nothing travels that no piece needs.
- At every concert, what it borrows and what we bring cover each of its pieces. With one fewer of anything that a list says to bring, some piece would be short.
- Changing a hall, a mark or a tour's concerts never changes what's ticked as loaded.
- Halls and marks never change a piece's setup, a changeover, or whether a list is final.
- Every changeover leaves exactly the next piece's setup. Nothing is carried off that isn't there, and nothing is carried off only to be carried on again.
- A blank is never mistaken for nobody. A section that isn't playing says so, and a figure that rests on a blank is marked as unfinished.
- A packing list for one or more concerts is final just when each of them has a piece, the orchestra has sections, and none of those is blank in any of the pieces.
- No screen, printout or spreadsheet gives as final a count that leaves out a change which that screen shows as made.
- Nobody edits an entry unless they lead its section, and it carries the name of whoever did.
- Saving one section's entry never changes another's, so simultaneous edits both survive.
- No form saves over or clears someone else's change that it hasn't itself shown, and no entry is removed by someone whose screen is behind it.
- A slow reply never gives a form an instrument that wasn't asked for, or drops one that was picked or typed.
- A section that isn't playing needs nothing on stage.
- "Mark the rest tacet" never changes an entry that's filled in, with its name, time and correction, or any other section's.
- It marks all that it's going to or none, even if the server stops part way.
- It changes no tick, and no count on a list or in a changeover. A count may only become final.
- No program lists a piece or has ticked an instrument that's gone, and no entry is for a piece or a section, or asks for an instrument, that's gone.
- No program has a hall that's gone, and no tour a concert. No hall lends an instrument that's gone, no concert has marked one, and no tour has ticked one.

## Other rules
- Chairs and stands come from a section's usual seating, unless the entry gives its own.
- Chairs, high stools and benches are counted apart. A section that usually stands gets chairs if it asks for seats.
- Stands are shared within a section, and an odd player gets their own.
- If two sections ask for the same instrument in one piece, that's two of them. If they share one, only one should list it.
- The conductor and any soloists are sections like the others, and count as players.
- A total that rests on a blank is shown as "12+", or as "?" if nothing is known. A changeover next to a blank is marked provisional.
- Until the orchestra has a section, nobody has answered, so every figure is unfinished.
- A concert with no pieces, or only intermissions, is unfinished, and its counts are "?". One in which every section is tacet is finished.
- An unfinished packing list and its spreadsheet give the same reasons: each concert with no pieces, as its column is headed, and the blank sections, or that there are no sections.
- A tour leaves out a program that has been removed. With no concerts it has nothing to pack, and is final if the orchestra has sections.
- A new section starts blank in every piece. Changing a section's usual seating changes every piece that doesn't give its own numbers.
- On Orchestra, a section's leaders have "Mark the rest tacet" while it has blanks anywhere in the repertoire. It asks first, with the section's name and its number of blanks. Each becomes an ordinary tacet in the name of whoever said yes, and none is a correction. A stage manager is told that they have to lead a section to use it.
- A yes marks only the blanks that were asked about. One that's filled in while the question is open keeps that answer, and a piece that's removed is passed over. A piece that's added, or an entry that's cleared, after the question was asked is left blank. If the button goes or its section changes family, the question is withdrawn with a notice.
- A changeover is the net change for the whole stage, so a chair that passes between sections isn't carried. An intermission doesn't clear the stage.
- A program may repeat a piece. A copied running order doesn't follow the original.
- A hall lends from 0 to 999 of each kind of seat, of stands and of any instrument. One kind never stands in for another. An instrument that's saved as 0 leaves the hall's form.
- A program's hall is its venue everywhere. Its typed venue is kept meanwhile, and comes back if the hall is taken away. A typed venue borrows nothing, whatever it says.
- Any item can be marked "Bring our own" while its concert has a hall, even one that the hall doesn't lend. The latest press wins. A mark stays when the hall changes or goes, or when no piece needs the item, and goes with its instrument. A copied running order has neither hall nor marks.
- A concert with a hall shows Need, From hall and Bring, and each piece's column still gives what it needs. A tour with any hall shows Need and Bring, which is the most that one concert must bring, and each concert's column gives its own Bring. Neither a hall nor a mark adds a line.
- On an unfinished list, Bring is "4+", or "?" where the hall covers all that's known. From hall is marked likewise, unless the item is marked or the hall has no more.
- A spreadsheet has its list's Pack, or Need, From hall and Bring, as plain numbers, with "at least" in each heading while it's unfinished. It has no ticks or marks, and no column for a piece or a concert.
- A program's or a tour's screen and printout say that the figures are out of date, from a change to its concerts, running order, details or marks until the new figures come or the change is taken back. If a change may or may not have been saved, that lasts until the server gives the list again. Meanwhile Spreadsheet says why it makes no file, and has to be pressed again. A tick, or just having no signal, holds up nothing.
- The ticks and the figures at the top of a page follow Bring. An item that's wholly borrowed has nothing to tick, unless some is loaded.
- A tick on a packing list records the count that was shown, so a later correction shows how many more to load. The latest tick wins. A saved tour's ticks are its own, and go when it's removed. An unsaved tour has none.
- A concert may be in several saved tours, once in each, and leaves them when it's removed. A tour stays, with its ticks, when its last concert goes. Adding or taking out a concert never undoes someone else's change to another.
- Halls and saved tours are listed by name.
- Removing a program or a tour isn't held up by a tick or a mark that the screen hasn't shown.
- An entry remembers only its latest correction, and a program shows the eight newest. Clearing an entry forgets its correction too.
- A concert is past from the day after its date, where the reader is. It can still be edited, and its figures follow today's entries.
- Removing a piece or a section removes its entries. A piece or a hall can't be removed while any program has it, even a past one, nor an instrument while an entry asks for it, a hall lends it, or any program or tour has it ticked. The refusal names the first thing that's in the way, or up to five of a hall's concerts, or of the halls or tours that have an instrument. What an entry said before its correction doesn't count, and then reads "A removed instrument".
- No two sections, instruments, halls or tours share a name, and no two pieces share a composer and a title, whatever the capitals or the spacing.
- There's no limit on the number of instruments.
- People choose their own names, and an entry shows its author's name as it is today. Two may share a name, so a stage manager sees their addresses when naming a leader.
- An invitation lasts a week. Inviting the address again sends a new link and takes the name that was typed, and the page says which role they keep. Roles are changed from the person's menu.
- A stage manager can only invite again someone who is a player, and as a player. An address that has joined or is disabled can't be invited.
- Someone who is disabled stops leading their sections, and has to be named again if they come back.
- An open form for an entry, a hall, a section, a program or a piece lists each part that has been saved since it opened, with its value now, or says that the entry has been cleared. That stays in sight as the form scrolls. "Clear entry" quotes the entry in its question, and a yes clears it only if it still says that.
- A reload closes a form, and only quotes what had been typed in it.
- Until a picker of instruments, leaders or pieces has its list, it says "Loading…", offers nothing, and keeps what's typed. Enter does nothing there, and has to be pressed again once the list has come.
- An entry, a hall or a section isn't saved while an instrument or a leader has been typed but not picked from the list.
- Picking an instrument empties the field at once. A new one has a row while it's being added to the orchestra's list. If that fails the row stays, and holds up Save until it's tried again or dropped.
- Columns that would share a title also give their composer, or their date and venue.
- On paper, a packing list or the Sections tab has up to six pieces or concerts to a table, and fewer beside the totals and ticks. The rest follow in further tables, which name the rows again.
- On a phone, a tour's column headings have room for several words on a line. On Halls, a count stays on the same line as what it counts.
