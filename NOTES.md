# Notes

## Open questions
None.

## Rules that always hold
Who may see and do what:
- A visitor sees nothing but the sign-in form. People join only by invitation.
- A player sees every piece, entry, program, hall, mark and tour, and changes none of them.
- A section leader is anyone whom a stage manager has named for that section. Only its leaders change its entries, and an entry carries the name of whoever last did. A leader may also add to the list of instruments.
- A stage manager keeps the pieces, programs, sections, instruments, halls, marks and tours, ticks off the packing, and invites players. They may name themselves as a leader.
- An admin is a stage manager who also gives out roles. Only stage managers and admins see email addresses.
- Inviting someone again never changes their role or the sections that they lead.

What the orchestra relies on:
- An item's Need is the most that any one piece needs, with all of that piece's sections added together. At every concert, what it borrows and what we bring cover each of its pieces. With one fewer of anything that a list says to bring, some piece would be short.
- Every changeover leaves exactly the next piece's setup. Nothing is carried off that isn't there, or only to be carried on again.
- A blank is never mistaken for nobody. A section that isn't playing says so, and needs nothing on stage.
- A figure is final just when the orchestra has sections, none of them is blank in a piece that the figure rests on, and each concert that it's for has a piece. An intermission isn't a piece, and a tacet isn't a blank. Any other figure is marked as unfinished.
- No screen, printout or spreadsheet gives as final a count that leaves out a change which that screen shows as made.
- Halls and marks decide only what's borrowed and brought, and never a setup, a changeover or whether a list is final. Neither they nor a tour's concerts ever change what's ticked.
- Saving one section's entry never changes another's, so simultaneous edits both survive. Nor does adding a concert to a tour, or taking one out, undo someone else's change to another.
- No form saves over or clears someone else's change that it hasn't itself shown, and no entry is removed by someone whose screen is behind it.
- A slow reply never gives a form an instrument that wasn't asked for, or drops one that was picked or typed.
- "Mark the rest tacet" changes only its own section's blanks, and so no answer, tick or count, though a count may become final. It marks all that it's going to or none, even if the server stops part way.
- No entry, program, hall, mark, tick or tour names a piece, a section, an instrument, a hall or a concert that's gone. Only what an entry said before its correction, or a program's tick from an old release, may name an instrument that is, and then reads "A removed instrument".

## Other rules
Entries:
- Chairs and stands come from a section's usual seating unless the entry gives its own, so changing that seating changes every piece that has no numbers of its own. Stands are shared only within a section, and an odd player gets their own.
- Chairs, high stools and benches are counted apart, and one never stands in for another. A section that usually stands gets chairs if it asks for seats.
- If two sections ask for the same instrument in one piece, that's two of them. If they share one, only one should list it.
- The conductor and any soloists are sections like the others, and count as players. A new section starts blank in every piece.
- An entry remembers only its latest correction, and a program shows the eight newest. Clearing an entry forgets its correction too.
- On Orchestra, a section's leaders have "Mark the rest tacet" while it has blanks anywhere in the repertoire, and a stage manager is told to lead it first. It asks, with the section's name and its number of blanks. A yes is for the pieces that were counted, and marks those that are blank at the yes, even one that was filled in and cleared meanwhile. Each becomes an ordinary tacet in the name of whoever said yes, and none is a correction. If the button goes or its section changes family, the question is withdrawn with a notice.

Programs, halls and tours:
- A changeover is the net change for the whole stage, so a chair that passes between sections isn't carried. An intermission doesn't clear the stage.
- A program may repeat a piece. A copied running order doesn't follow the original, and comes with neither its hall nor its marks.
- A concert is past from the day after its date, where the reader is. It can still be edited, and its figures follow today's entries.
- A hall lends from 0 to 999 of each kind of seat, of stands and of any instrument. An instrument that's saved as 0 leaves the hall's form.
- A program's hall is its venue everywhere. Its typed venue is kept meanwhile, and comes back if the hall is taken away. A typed venue borrows nothing, whatever it says.
- Any item can be marked "Bring our own" while its concert has a hall, even one that the hall doesn't lend. The latest press wins. A mark stays when the hall changes or goes, or when no piece needs the item.
- A concert may be in several saved tours, once in each. A tour's link leaves out a concert that has been removed. A tour with no concerts has nothing to pack, and keeps its ticks.

Packing lists:
- A concert with a hall shows Need, From hall and Bring, and each piece's column gives what it needs. A tour with any hall shows Need and Bring, which is the most that one concert must bring, and each concert's column gives its own Bring. Neither a hall nor a mark adds a line.
- An unfinished count is shown as "12+", or as "?" if it's 0 so far, and an unfinished changeover is marked provisional. From hall is final even then, if the item is marked or the hall has no more. The list and its spreadsheet give the same reasons: each concert with no pieces, as its column is headed, and the blank sections, or that there are no sections.
- The ticks and the figures at the top of a page follow Bring. An item that's wholly borrowed has nothing to tick, unless some is loaded.
- A tick records the count that was shown, so a later correction shows how many more to load. The latest tick wins. A saved tour's ticks are its own, and an unsaved tour has none.
- A spreadsheet has just each item and its Pack, or Need, From hall and Bring, as plain numbers. Each heading says "at least" while the list is unfinished.
- A program's or a tour's screen and printout say that the figures are out of date, from a change to its concerts, running order, details or marks until the new figures come or the change is taken back. If a change may or may not have been saved, that lasts until the server gives the list again. Meanwhile Spreadsheet says why it makes no file, and has to be pressed again. A tick, or just having no signal, holds up nothing.
- Columns that would share a title also give their composer, or their date and venue.
- On paper, a packing list or the Sections tab has up to six pieces or concerts to a table, and fewer beside the totals and ticks. The rest follow in further tables, which name the rows again.

Names, and removing things:
- No two sections, instruments, halls or tours share a name, and no two pieces share a composer and a title. Capitals and spaces at either end don't count, and a run of spaces counts as one. So "No. 5" and "No.5" are two pieces.
- Halls and saved tours are listed by name.
- Each Remove asks first. A piece or a section takes its entries with it, an instrument its marks, and a tour its ticks. A concert leaves its tours. A tick or a mark that the screen hasn't shown doesn't hold up removing a program or a tour.
- A piece or a hall can't be removed while any program has it, even a past one, nor an instrument while an entry asks for it, a program or a tour has it ticked, or a hall lends it. The refusal names the first thing that's in the way, or up to five of a hall's concerts, or of the tours or halls that have an instrument.

People:
- People choose their own names, and an entry shows its author's name as it is today. Two may share a name, so a stage manager sees their addresses when naming a leader.
- An invitation lasts a week. Inviting the address again sends a new link and takes the name that was typed, and the page says which role they keep. Roles are changed from the person's menu.
- A stage manager can only invite again someone who is a player, and as a player. An address that has joined or is disabled can't be invited.
- Someone who is disabled stops leading their sections, and has to be named again if they come back.

Forms and phones:
- An open form for an entry, a hall, a section, a program or a piece lists each part that has been saved since it opened, with its value now, or says that the entry has been cleared. That stays in sight as the form scrolls. "Clear entry" quotes the entry in its question, and a yes clears it only if it still says that.
- A reload closes a form, and only quotes what had been typed in it.
- Until a picker of instruments, leaders or pieces has its list, it says "Loading…", offers nothing, and keeps what's typed. Enter does nothing there, and has to be pressed again once the list has come.
- Picking an instrument empties the field at once, and a new one has a row while it's being added to the orchestra's list. Save is held up while an instrument or a leader is typed but not picked, or a new instrument hasn't been added. If adding it fails, its row stays until it's tried again or dropped.
- On a phone, a tour's column headings have room for several words on a line. On Halls, a count stays on the same line as what it counts.
