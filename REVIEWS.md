# Reviews

## 2027-01-09, of 17d0fa4

**Tried,** through the built server, scenes and Chromium:
- Pasted lists and corrections in odd spellings and scripts.
- Corrections that are repeated, race, lose their reply, or meet a lock, a selection or an open dialog.
- Strangers, invitations, odd cursors and pages, and far dates.
- Midnight with the date form open, a reader in another time zone, and two admins on the calendar.
- A restart, and a crash while the mail relay was down. Nothing was lost, and the mail arrived.
- 1,000 numbers with 2,000 links in Chromium, where no step took over 1.5 s.

I found no way to split a batch's date, schedule an unready one, get round a lock or see another business. I didn't try data from an earlier build.

### Bugs, worst first

1. **A second number on a pasted line is left off the list, with no warning, if its cell has anything else in it.**
   - Input: paste these under "Add numbers", with tabs between the first line's three cells.

         415 555 0200	Shop	415 555 0201 (fax)
         415 555 0300, 415 555 0301 and 415 555 0302
         Bar 415 555 0400, 415 555 0401

   - Right: a refusal. NOTES.md says "A line with a second one, past a comma, a semicolon or a tab, is refused." A number that isn't listed stays behind when the others move.
   - It did: "3 numbers sent for review." Of the seven, it listed 0200, 0300 and 0401, named "Shop,415 555 0201 (fax)", "415 555 0301 and 415 555 0302" and "Bar 415 555 0400". A quoted cell, as in `415 555 0100,Main,"415 555 0101"`, is read the same way.
   - A test allows the name "Was 415 555 0199" on purpose, but NOTES.md has no such exception, and the second line above has no name at all.

2. **A number whose name is in Arabic or Hebrew is drawn out of order.**
   - Input: list `415 555 0100, الاستقبال` and `+972 3 123 4567, משרד ראשי`, and open their batches in Chromium.
   - Right: "(415) 555-0100" and "+972 3123 4567", as the map draws them. SPEC.md promises to show "exactly which number is holding up each one", and a coordinator checks these digits before recording a move.
   - It did: from left to right they read "0100-555 (415)" and "4567 3123 972+". I saw that under "Held up by", Numbers and Links, in the title of "Accept…?", and in "Record the move", where it's the only place that the dialog gives the number.
   - A customer can also reverse every digit on a coordinator's screen, by ending a name with the invisible U+202E. The same number then reads "0010-555 (514)", on its batch's page and in "Accept…?".

3. **"Link numbers" can't find a number in the spelling that the app itself suggests.**
   - Input: list `415 555 0101, Desk 1`. Under "Link numbers", whose field says "Search by name or digits", type `415 555 0101`.
   - Right: it offers Desk 1. NOTES.md says that two spellings of a number are the same number, and the search under Numbers finds this one.
   - It did: it offered nothing. `415-555-0101`, `+1 415 555 0101` and `+14155550101` find nothing in either search. `4155550101` and `(415) 555-0101` work.

4. **A selected row that's corrected is unselected with no notice.**
   - Input: a coordinator selects all of Main, Desk and Fax in the queue. Their customer corrects Main to 415 555 0999.
   - Right: a notice, as there is for a renamed number. NOTES.md says "A selected row that changes is unselected, with a notice."
   - It did: Main was still in the queue, unticked, and only the count ("2 of 3 selected") said so. "Accept selected" left it waiting. Under Numbers, a customer's "Change their paperwork" leaves it out in the same way.

### For the owner to decide

I saw each of these. They're documented or look deliberate, but could hurt someone.
- **A customer can get round the daily limit.** With a limit of 5, link 8 unrelated numbers, pick an empty day, and remove the links. Eight batches keep that day, which Moves marks as over the limit.
- **A customer can work out a day's load.** With a limit of 5 and 3 of another's numbers on a day, it's offered for two batches of one, and is "full" for three.
- **A number that has moved can never be accepted for another business,** even if it's sold or given out again. Nobody can undo a move that's recorded by mistake, either.
- **Numbers outside North America are barely checked,** in a list or a correction.
  - `+415 555 0100`, with the 1 forgotten, becomes a Swiss number. `+44 20 794` and `+44 20 7946 0100 12` are taken too.
  - The freephone number `+800 0123 4567` silently loses its 0.
  - Mexico's `+52 1 55 1234 5678` (the old mobile spelling) and `+52 55 1234 5678` were accepted for two businesses, with no warning.
- **The history shows names as they are now.** Correct A from 0100 to 0999, and list 0100 again as Alarm. The history then says "corrected Alarm (415) 555-0100 to A (415) 555-0999".
- **A disabled customer's numbers stay on Moves,** with nothing to say that the account is disabled.
- **The 24-hour limit on a history stops a correction too.** After listing 1,000 numbers and changing all their paperwork 49 times, a correction gets "Try again tomorrow."
- **Remove is refused once after a coordinator's decision,** if the customer's screen was open at the time. It says "this has changed since you opened it", though the screen was up to date a minute before the menu was opened. A second try works.
