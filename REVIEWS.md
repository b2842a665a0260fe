# Reviews

## 2027-01-09, of 702f805
I read the code, and drove the built server from Chromium and by direct calls. I tried two people in one form, double presses, slow and lost connections, odd numbers, names and dates, phones, printing to A4, and calls by a stranger, a player and another section's leader. I ran 300 pieces and a tour of 400 concerts, and killed the server five times during "Mark the rest tacet", which left all marked or none. I found no wrong sum from the server, and no way to edit someone else's section. All of the bugs are on the page.

### Bugs, worst first
1. **A form overwrites someone else's instruments or leaders without showing them.**
   - Input: Ann and Bo lead Percussion, which is blank in Concerto. Ann opens Fill in, and enters 1 player and 2 Timpani. Bo saves 1 player and 4 Timpani. Ann presses Save, Keep mine, and Save.
   - Right: she's shown Bo's 4 before she chooses, as she is for Players ("This changed to “2” while you were editing"). NOTES.md says "No form overwrites a change that its user hasn't seen."
   - Seen: she's told only "Instruments: This changed while you were editing." The form names neither the instrument nor Bo's count, and on a phone it covers the screen behind. The packing list ends up final, with 2 Timpani.
   - The question is just as bare when two people add the same instrument to a hall, and when one drops an instrument whose count the other has raised. So it is for a section's leaders: one stage manager takes Bo off while another adds Cy, and Keep mine takes Cy off too, whose name the form never showed.
2. **Adding a new instrument wipes the next one as it's typed.**
   - Input: with replies taking a second, in an entry's form, type "Anvil", which isn't on the orchestra's list, and press Enter. Replace the text with "Harp" straight away, so that the reply comes after "Har". Press Enter, and Save.
   - Right: 1 × Anvil and 1 × Harp, since that's what was typed.
   - Seen: the field empties at the reply, the "p" picks the first match, and the entry is saved with 1 × Anvil and 1 × Glockenspiel. If a whole name was typed before the reply, it vanishes with no message, and Save goes through without it. NOTES.md says that an entry isn't saved while an instrument has been typed but not picked.
3. **Printing cuts off the last columns of a long tour or program.**
   - Input: save a tour of 20 concerts, all called "Spring tour", on different dates at Leeds Town Hall, and print it on upright A4. Or print the Sections tab of a gala with 14 pieces.
   - Right: every column is on paper. README.md says that the printed page has the screen's figures.
   - Seen: the tour's 18th column is cut through its digits, and the 19th and 20th are missing. Need and Bring are still right. The gala loses all of its 14th piece's numbers. Neither page says that anything is left out.

### For the owner to decide
I saw each of these. The first five are as NOTES.md describes.
- A stage manager who adds a section gets no "Mark the rest tacet" until they name themselves as its leader, though the ticket is written for them. This is NOTES.md's open question.
- A tour's link whose concerts can't be found, because they were removed or the link was cut short, gives a final list of 0 seats and 0 stands. Nothing says that a concert was left out.
- Removing a program loses its ticks for good, and the question doesn't mention them. A tour's does.
- A leader who clears an entry and fills it in again with another number isn't listed under Latest corrections.
- Two sections that list the one piano get two packed and carried on, and the entry's form doesn't warn of it.
- On a saved tour, each fresh press of Backspace in the empty "Add a concert…" field takes a concert out and saves that, with no question or undo.
- A concert that's typed there but not picked doesn't hold up "Save tour", as an instrument or a leader holds up its form. The tour is saved without it.
- With both Piano and Grand piano on the list, typing "Piano" and Enter picks Grand piano. With only the standard list, "Bassoon" picks Contrabassoon.
- Ticks that are made with no signal look saved for over half a minute, and are then taken back, each with a message. They aren't sent when the signal returns.
- On a phone, an instrument with a 60-character name runs out of its piece's card under Changeovers, and widens the page from 390 to 493 pixels.

## 2027-01-09, a second review, of 5695b5a
The code is as it was above, so those bugs are still open. I drove the built server from Chromium and by direct calls, mostly where that review didn't go:
- Accounts: 130 invitations, odd addresses, a relay that refuses or is down, two admins demoting each other, and a session that ends with a form open.
- Data: an upgrade from before halls, a second server on one folder, and a journal that's cut short, damaged or missing.
- The page: dragging a running order while someone else changes it, clearing an entry that's open elsewhere, pickers and downloads before a reply has come, odd names in a spreadsheet, ten tabs, time zones, and a restart under an open screen.
- Size: 1,000 pieces and 800 concerts. Every query that I timed took under a second.

I too found no wrong sum from the server, and no way to edit someone else's section. All three bugs are on the page, and the first two need a slow or lost connection.

### Bugs, worst first
1. **A spreadsheet or a printout that's made just after a change has the old counts, as final.**
   - Input: with replies taking three seconds, open a tour of one concert that needs 6 chairs, add a concert that needs 16, and press Spreadsheet a second later.
   - Right: 16 chairs, or else a wait or a warning, since both concerts are shown as on the tour. NOTES.md says "No piece is ever short".
   - Seen: the file says "Chairs,6" under a plain "Pack", and names no concerts, so whoever gets it can't tell. Meanwhile the screen has both concerts over "Seats to pack 6", with only a thin progress line.
   - "Bring our own" does the same. With 16 chairs needed and 12 lent, a file saved two seconds after the switch says to bring 4. The mark is then saved, and Bring is 16.
   - With no signal, the screen has a notice, but the file and the print layout don't. That layout lists both concerts over a final 6 chairs, on a saved tour too, or has "Bring our own" beside From hall 12 and Bring 4.
2. **Until its list has loaded, the instrument picker treats every instrument as new.**
   - Input: Leeds lends a Grand piano, and Overture uses it. With replies taking three seconds, a leader presses Edit in Concerto, types "Piano" straight away, and presses Enter and then Save.
   - Right: 1 × Grand piano, as those keys give once the list has come, or else a sign that it's loading. Orchestra says "Every section picks from this list, so nothing is packed twice."
   - Seen: the only choice is "Add “Piano” to the orchestra's list". The final packing list then brings a Piano that isn't needed, and the changeover carries off 1 × Grand piano and carries on 1 × Piano. The leader can't take it off the orchestra's list.
   - It happens even if the form has been opened before on that screen. With no signal, "Timp" and Enter added an instrument called Timp when the signal came back. This isn't bug 2 above, which is about typing after a new instrument.
   - Likewise "Add a piece" says "Nothing in the repertoire matches" of a piece that's there, until its list has come.
3. **"Clear entry" erases a co-leader's correction that the form never showed.** This is akin to bug 1 above, but it's for Players too, and doesn't go through Keep mine.
   - Input: on a phone, Ann opens Violins in March, which has 8 players, and types 9. Bo saves 14. Ann presses Clear entry and Clear, is told to check it and try again, and does.
   - Right: she's shown Bo's 14 first, as Save would show it. NOTES.md says "No form overwrites a change that its user hasn't seen, and no entry is removed by someone whose screen is behind it."
   - Seen: the first press is refused, but the form still has only her 9, and covers the row behind it. The second press erases the 14 for good.
   - The reverse is as bare. If Bo clears an entry while Ann is changing its note, she's told only "This changed while you were editing", with all the old numbers still in the form. Keep mine puts back the numbers that he withdrew, and nothing says that he had.

### For the owner to decide
I saw each of these.
- "Symphony No. 5" and "Symphony No.5" are accepted as two pieces by one composer, though NOTES.md says "whatever the capitals or the spacing". So are "Ma mère l'Oye" and "Ma mère l’Oye", which differ only in the apostrophe.
- In "Add a piece", "beethoven 5" offers "Symphony No. 3, Op. 55" ahead of the Fifth. Typing a piece just as it's listed there, as in "Brahms: March", matches nothing.
- Clicking the empty "Add an instrument…" field and pressing Enter doesn't save the entry, but adds the first instrument on the list.
- If the mail relay refuses an invitation's address, only the server's log says so. People goes on showing them as Invited. The mail itself names neither the orchestra nor who sent the invitation.
- With no sections, the Sections tab says "This program has no pieces yet" of a program that has one.
- In the print layout, Repertoire has no column headings, so minutes and players are two bare numbers.
