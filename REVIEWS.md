# Reviews

## 2027-01-09, of 702f805
I read the code, and drove the built server from Chromium and by direct calls. I tried two people in one form, double presses, slow and lost connections, odd numbers, names and dates, phones, printing to A4, and calls by a stranger, a player and another section's leader. I ran 300 pieces and a tour of 400 concerts, and killed the server five times during "Mark the rest tacet", which left all marked or none. I found no wrong sum from the server, and no way to edit someone else's section. All of the bugs are on the page.

### Bugs, worst first
1. **A form overwrites someone else's instruments or leaders without showing them.**
   - Input: Ann and Bo lead Percussion, which is blank in Concerto. Ann opens Fill in, and enters 1 player and 2 Timpani. Bo saves 1 player and 4 Timpani. Ann presses Save, Keep mine, and Save.
   - Right: she's shown Bo's 4 before she chooses, as she is for Players ("This changed to “2” while you were editing"). NOTES.md says "No form overwrites a change that its user hasn't seen."
   - Seen: she's told only "Instruments: This changed while you were editing." The form names neither the instrument nor Bo's count, and on a phone it covers the screen behind. The packing list ends up final, with 2 Timpani.
   - The question is just as bare when two people add the same instrument to a hall, and when one drops an instrument whose count the other has raised. So it is for a section's leaders: one stage manager takes Bo off while another adds Cy, and Keep mine takes Cy off too, whose name the form never showed.
2. **Adding a new instrument wipes the next one as it's typed.**
   - Input: with replies taking a second, in an entry's form, type "Anvil", which isn't on the orchestra's list, and press Enter. Replace the text with "Harp" straight away, so that the reply comes after "Har". Press Enter, and Save.
   - Right: 1 × Anvil and 1 × Harp, since that's what was typed.
   - Seen: the field empties at the reply, the "p" picks the first match, and the entry is saved with 1 × Anvil and 1 × Glockenspiel. If a whole name was typed before the reply, it vanishes with no message, and Save goes through without it. NOTES.md says that an entry isn't saved while an instrument has been typed but not picked.
3. **Printing cuts off the last columns of a long tour or program.**
   - Input: save a tour of 20 concerts, all called "Spring tour", on different dates at Leeds Town Hall, and print it on upright A4. Or print the Sections tab of a gala with 14 pieces.
   - Right: every column is on paper. README.md says that the printed page has the screen's figures.
   - Seen: the tour's 18th column is cut through its digits, and the 19th and 20th are missing. Need and Bring are still right. The gala loses all of its 14th piece's numbers. Neither page says that anything is left out.

### For the owner to decide
I saw each of these. The first five are as NOTES.md describes.
- A stage manager who adds a section gets no "Mark the rest tacet" until they name themselves as its leader, though the ticket is written for them. This is NOTES.md's open question.
- A tour's link whose concerts can't be found, because they were removed or the link was cut short, gives a final list of 0 seats and 0 stands. Nothing says that a concert was left out.
- Removing a program loses its ticks for good, and the question doesn't mention them. A tour's does.
- A leader who clears an entry and fills it in again with another number isn't listed under Latest corrections.
- Two sections that list the one piano get two packed and carried on, and the entry's form doesn't warn of it.
- On a saved tour, each fresh press of Backspace in the empty "Add a concert…" field takes a concert out and saves that, with no question or undo.
- A concert that's typed there but not picked doesn't hold up "Save tour", as an instrument or a leader holds up its form. The tour is saved without it.
- With both Piano and Grand piano on the list, typing "Piano" and Enter picks Grand piano. With only the standard list, "Bassoon" picks Contrabassoon.
- Ticks that are made with no signal look saved for over half a minute, and are then taken back, each with a message. They aren't sent when the signal returns.
- On a phone, an instrument with a 60-character name runs out of its piece's card under Changeovers, and widens the page from 390 to 493 pixels.
