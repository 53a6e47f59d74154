# Reviews

## 2027-01-09, of 17d0fa4

**Tried,** through the built server, scenes and Chromium:
- Pasted lists and corrections in odd spellings and scripts.
- Corrections that are repeated, race, lose their reply, or meet a lock, a selection or an open dialog.
- Strangers, invitations, odd cursors and pages, and far dates.
- Midnight with the date form open, a reader in another time zone, and two admins on the calendar.
- A restart, and a crash while the mail relay was down. Nothing was lost, and the mail arrived.
- 1,000 numbers with 2,000 links in Chromium, where no step took over 1.5 s.

I found no way to split a batch's date, schedule an unready one, get round a lock or see another business. I didn't try data from an earlier build.

### Bugs, worst first

1. **A second number on a pasted line is left off the list, with no warning, if its cell has anything else in it.**
   - Input: paste these under "Add numbers", with tabs between the first line's three cells.

         415 555 0200	Shop	415 555 0201 (fax)
         415 555 0300, 415 555 0301 and 415 555 0302
         Bar 415 555 0400, 415 555 0401

   - Right: a refusal. NOTES.md says "A line with a second one, past a comma, a semicolon or a tab, is refused." A number that isn't listed stays behind when the others move.
   - It did: "3 numbers sent for review." Of the seven, it listed 0200, 0300 and 0401, named "Shop,415 555 0201 (fax)", "415 555 0301 and 415 555 0302" and "Bar 415 555 0400". A quoted cell, as in `415 555 0100,Main,"415 555 0101"`, is read the same way.
   - A test allows the name "Was 415 555 0199" on purpose, but NOTES.md has no such exception, and the second line above has no name at all.

2. **A number whose name is in Arabic or Hebrew is drawn out of order.**
   - Input: list `415 555 0100, الاستقبال` and `+972 3 123 4567, משרד ראשי`, and open their batches in Chromium.
   - Right: "(415) 555-0100" and "+972 3123 4567", as the map draws them. SPEC.md promises to show "exactly which number is holding up each one", and a coordinator checks these digits before recording a move.
   - It did: from left to right they read "0100-555 (415)" and "4567 3123 972+". I saw that under "Held up by", Numbers and Links, in the title of "Accept…?", and in "Record the move", where it's the only place that the dialog gives the number.
   - A customer can also reverse every digit on a coordinator's screen, by ending a name with the invisible U+202E. The same number then reads "0010-555 (514)", on its batch's page and in "Accept…?".

3. **"Link numbers" can't find a number in the spelling that the app itself suggests.**
   - Input: list `415 555 0101, Desk 1`. Under "Link numbers", whose field says "Search by name or digits", type `415 555 0101`.
   - Right: it offers Desk 1. NOTES.md says that two spellings of a number are the same number, and the search under Numbers finds this one.
   - It did: it offered nothing. `415-555-0101`, `+1 415 555 0101` and `+14155550101` find nothing in either search. `4155550101` and `(415) 555-0101` work.

4. **A selected row that's corrected is unselected with no notice.**
   - Input: a coordinator selects all of Main, Desk and Fax in the queue. Their customer corrects Main to 415 555 0999.
   - Right: a notice, as there is for a renamed number. NOTES.md says "A selected row that changes is unselected, with a notice."
   - It did: Main was still in the queue, unticked, and only the count ("2 of 3 selected") said so. "Accept selected" left it waiting. Under Numbers, a customer's "Change their paperwork" leaves it out in the same way.

### For the owner to decide

I saw each of these. They're documented or look deliberate, but could hurt someone.
- **A customer can get round the daily limit.** With a limit of 5, link 8 unrelated numbers, pick an empty day, and remove the links. Eight batches keep that day, which Moves marks as over the limit.
- **A customer can work out a day's load.** With a limit of 5 and 3 of another's numbers on a day, it's offered for two batches of one, and is "full" for three.
- **A number that has moved can never be accepted for another business,** even if it's sold or given out again. Nobody can undo a move that's recorded by mistake, either.
- **Numbers outside North America are barely checked,** in a list or a correction.
  - `+415 555 0100`, with the 1 forgotten, becomes a Swiss number. `+44 20 794` and `+44 20 7946 0100 12` are taken too.
  - The freephone number `+800 0123 4567` silently loses its 0.
  - Mexico's `+52 1 55 1234 5678` (the old mobile spelling) and `+52 55 1234 5678` were accepted for two businesses, with no warning.
- **The history shows names as they are now.** Correct A from 0100 to 0999, and list 0100 again as Alarm. The history then says "corrected Alarm (415) 555-0100 to A (415) 555-0999".
- **A disabled customer's numbers stay on Moves,** with nothing to say that the account is disabled.
- **The 24-hour limit on a history stops a correction too.** After listing 1,000 numbers and changing all their paperwork 49 times, a correction gets "Try again tomorrow."
- **Remove is refused once after a coordinator's decision,** if the customer's screen was open at the time. It says "this has changed since you opened it", though the screen was up to date a minute before the menu was opened. A second try works.

## 2027-01-09, a second review, of 16d47ff

The code is the same as for the review above, so its bugs still stand. I looked where it didn't.

**Tried,** through the built server, a mail relay and Chromium:
- Data saved by three earlier builds (412c850, e34f9ce and c8bb5b5). Numbers, links, dates and history came through, and the loads were right. A store that's cut short stops the server, which says why.
- Roles, repeated invitations, and being demoted, disabled, signed out or swapped for another account with a page open.
- Mail with odd text, and one full or missing mailbox among good ones.
- The map, the calendar form, double clicks, Back with a dialog open, other browser languages, and the main screens at 360 px.
- Paging Moves and a history of 1,365 events, and calls that repeat one number tens of thousands of times. Those calls took under 0.2 s.

I found no lost data, and no way to split a batch's date or see another business. I didn't try `stet deploy` or a backup.

### Bugs, worst first

1. **A number that the first build saved with a 0 after its country's code can be accepted for a second business.**
   - Input: on 412c850, Ann lists `+44 020 7946 0100, London`, has it accepted, and picks a date. Start today's build on that data. Bo lists the very same line, and a coordinator accepts it.
   - Right: a warning, and then a refusal, as there is with data from the other two builds. NOTES.md says "Two spellings of a number are the same number", and rule 17 is that no change leaves one newly accepted for two businesses.
   - It did: neither the queue nor "Accept…?" warned, and it was accepted. Moves then had "+44 020 7946 0100" for Ann on January 14, and "+44 20 7946 0100" for Bo on January 18.
   - Ann can also list it a second time. And if she saves "Correct the number" without touching it, she loses her acceptance and her date, though "The same number changes nothing".

2. **The map shows forwarding that was never noted.**
   - Input: list Main, Fax, Desk and Shop. Note, in this order, that Fax forwards to Main, Main forwards to Desk, and Shop forwards to Main. Open the batch.
   - Right: the line between Main and Desk points only at Desk. Someone who checks their links against the map has to be able to see which way calls go.
   - It did: it drew one straight line with an arrowhead at each end, so Desk seems to forward to Main too. The list under Links is right.
   - It also happens further out. With Main to A, Main to B, A to B and B to C, among other links, the line from B to C had two heads.

3. **"Add numbers" changes its paperwork while it's being filled in.**
   - Input: a customer whose numbers are with Bayline, billed to Harbor LLC, opens "Add numbers", which suggests those. They type a number, and change the account number to 89. In another tab, or as a colleague with the same login, they list a number with Coastal, billed to Harbor Labs. They then send the first form.
   - Right: Bayline, Harbor LLC and 89, which is what they had checked, or else a notice. "Rename" gives one when its name changes elsewhere.
   - It did: the two fields that they hadn't typed in changed with no notice, and it saved Coastal, Harbor Labs and 89, which is on neither bill. Changing a number's paperwork in the other tab swaps the fields too.

4. **On a desktop, the map of a very large batch can't be zoomed in far enough to read.**
   - Input: 999 numbers each ring with Main. Open the batch in a window that's 1,280 or 1,920 px wide, and press + until it's disabled.
   - Right: names and digits that can be read. At 390 px, the same map starts with its digits 12 px high.
   - It did: it stopped with the digits 3 px high. With 501 numbers they're 6.5 px, and with 301 they can still be read.

### For the owner to decide

I saw each of these.
- **A coordinator can't tell a business from someone posing as it.** Anyone can join with the same name and business name, and list the same numbers. The warning then says that Harbor Dental's number "is also listed by Harbor Dental". No screen ties a business to an email address, so there's no telling whom to ask, or whom to disable under People.
- **"Cancel the move" takes one click, and doesn't ask.** It's in the form for changing a date, in the same row as "Close". With a notice of 10, a date that was two days off couldn't be picked again, as it was "too soon".
- **Disabling an admin leaves their invitations working.** Someone whom they had invited as an admin used the link afterward, and became one.
- **Setting the time zone can unlock a batch on its day,** and the admin isn't told. At 02:00 UTC, going from UTC to Los Angeles let a customer cancel a move that had been locked a moment before.
