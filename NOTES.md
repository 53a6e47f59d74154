# Notes

## Open questions
None.

## Rules that always hold
1. Numbers that are linked, directly or through others, move on the same day.
2. A batch has a date only while every number in it is accepted.
3. Linking a batch to an unready number cancels its date. A locked batch can't be linked.
4. A batch has just the numbers that are linked to each other, and every number is in one batch.
5. The numbers that are shown as holding up a batch are exactly those in it that aren't accepted.
6. A customer sees only their own business, and is never sent a day's load. Apart from the days' loads, nothing about one business makes any difference to what another's customer is told. Coordinators see them all.
7. Only the customer lists, renames, corrects, links and removes their numbers, writes their paperwork and picks their dates.
8. Only a coordinator accepts or rejects paperwork or records a move, and never for their own business.
9. A rejection always has a reason, and a new one has something visible in it.
10. Paperwork that changes has to be accepted again.
11. Nobody picks a date that has passed.
12. A move is recorded only for a scheduled batch, on a day from its date up to today.
13. A number that has moved never changes again, and nor do its links.
14. The history is never rewritten, and each event names who made it and when.
15. A link is added or removed, and a number removed, only when the customer asks for that. It's never a side effect, except that a number's own links go with it when it's removed or corrected.
16. From the start of a batch's day until a coordinator acts, it's locked: its customer can change nothing about it but names.
17. No change leaves a number newly accepted for two businesses, even when coordinators act at once.
18. No number is newly given a date that's closed or too soon, whether by a pick or by a link.
19. No customer's change raises a day's load past the limit, unless it's all one batch, even when customers act at once.
20. Only an admin changes the calendar, and that never changes a date that's been picked.
21. The calendar never stops a cancellation, a removal, a rejection or the recording of a move.
22. After a correction, the right number has exactly the name, paperwork and links that the wrong one had, and the wrong one is off the list.
23. A correction that's refused changes nothing.
24. A pasted list that's accepted has no other number in any name, by the rule below.
25. A number's digits are always shown in their true order. Nothing that anyone types reorders a number or the app's words around it, on a screen or in a mail.
26. No line on the map seems to forward in a direction that wasn't noted. An arrowhead meets only the ends of lines that forward to its number.

## Other rules
- Anyone may join as a customer, with an address that gets mail. One account has one business, which colleagues can't share and nothing deletes.
- An admin is a coordinator who can also give out roles, and set the time zone and the calendar. Coordinators can't set up a business.
- A disabled customer's numbers stay in the queue and the agenda, and keep their dates, until a coordinator rejects them or calls the move off.
- The paperwork is the current provider, the name on its bill, the account number and an optional note. No files are uploaded.
- "Add numbers" suggests the latest paperwork as it opens, and its fields then change only when the customer edits them.
- A person's or a business's name, a reason or a required paperwork field that has only spaces, control characters and invisible characters is refused like an empty one. Other text is kept as it's typed. Invisible means Unicode's default ignorable characters, which include U+200B to U+200F, U+202A to U+202E, U+2060 to U+2069 and U+FEFF.
- Older data may have such a blank, which stays. A business with one for its name works as any other does, and can be renamed. A number with one can still be reviewed, corrected and removed, but the field has to be filled in for its paperwork to be resent.
- Text is saved as it's typed, but shown without the invisible characters that could reverse it, which are U+061C, U+200F, U+202A to U+202E and U+2066 to U+2069. Text with Arabic, Hebrew or the like is shown on one line, in the direction of its first letter, and a run of digits in it that a pasted list would count as a number reads from left to right. A field that's being edited has the text as it was typed.
- Two businesses may list the same number, and neither customer is told of the other. Coordinators are warned, in the queue, on the business's screens and as they accept.
- A number can't be accepted while another business has it accepted, even if it has moved there or that customer is disabled, or for two in one decision. The refusal names one such number and the other business, and nothing is saved or mailed. A rejection, changed paperwork, a correction or removal ends an acceptance.
- Older data in which two businesses have a number accepted stays so until one acceptance ends. Each can still schedule and move it.
- An acceptance needs no reason, and may have a note.
- "Today" is the provider's day, in the time zone that an admin sets. Until then it's UTC.
- The calendar has the weekdays on which numbers move (at least one), up to 200 closed dates, a notice of 0 to 30 open days, and a daily limit of 1 to 100,000 numbers or none. Until it's set, and in older data, every day is open, with no notice and no limit.
- A day is open if it's one of those weekdays and isn't a closed date. Closed dates are saved in order, each once, and one that has passed stays until it's removed.
- With a notice of N, the earliest date is the Nth open day after today. With 0, it's the first open day from today on.
- A day's load counts the numbers, of all businesses, that are scheduled for it or recorded as moved on it. A day has room for a change that leaves its load within the limit, or all in one batch.
- A new date is from today to a year ahead, open, no sooner than the earliest, and has room. A refusal says "closed", "too soon" or "full", the first that applies, unless another rule refuses it too. The customer can change or cancel a date until that day starts.
- Batches that are picked together all get the date, or all keep what they had. The calendar never refuses a batch the date that it already has, and its numbers count once.
- Picking a date shows a month at a time, and starts at the first day that those batches can have, even if they already have a later one. Other days are marked with the reason. If there's none within the year, it says to contact a coordinator, or for several batches, to pick their dates separately. Only batches that could be scheduled are told which days have room.
- A request that would change a locked batch's date, links, numbers or paperwork is refused whole, and says to contact a coordinator. So is picking the date that it already has. Calling off its move or rejecting one of its numbers unlocks it.
- The customer's screens say why a batch is locked, and offer only renaming for it. Changing the paperwork of selected rows leaves out the locked ones, and says so. Before today is picked, the customer is told that it locks the batch at once, and asked.
- The lock follows "today", so an admin who changes the time zone also changes when it starts.
- A coordinator can call off a move too, with a reason, which the customer sees in their history.
- Correcting a scheduled number, or rejecting or changing its paperwork, cancels its batch's date. Renaming a number doesn't.
- Rejected paperwork can be resent as it is. Resending other paperwork unchanged does nothing.
- A correction takes one number, spelled as in a pasted list but with no name, that isn't another on the business's list. The limits on numbers and links never stop one. The same number changes nothing, even if it's rejected or locked.
- The right number takes the wrong one's place in the list, and waits for a review as if its paperwork had just been resent. So it keeps neither the wrong one's acceptance nor its date. The form says so first if that ends an acceptance or cancels a date. A number that's locked or has moved can't be corrected.
- A correction is one event in the history, with both numbers, and a date that it cancels is another. Earlier events keep the wrong number.
- A customer who corrects a number on its batch's page stays on that batch. Any other tab or bookmark whose address has the wrong number says that it isn't on the list.
- A link has to be between two listed numbers that haven't moved. Forwarding can be noted in both directions.
- If a scheduled batch is linked to a ready one that has no date, the ready numbers join the date if that day is open, isn't too soon, and has room once they're linked. Otherwise the link cancels the date. Batches that already share a date keep it.
- If two batches with different dates are linked, both dates are canceled, and the customer picks one.
- An accepted number is unready if its own batch is held up, so linking to it cancels the date.
- A canceled date doesn't come back by itself. If a batch's numbers have lost different dates, it shows the latest in the calendar.
- Removing a link or a number may split a batch. Each part keeps the date.
- Before a link changes any date, the customer is told how and why, and asked. If that's no longer true when they agree, as when the day has filled, the link is refused.
- Coordinators get the queue and the agenda in pages of up to 1,000 numbers, and the queue's search covers just its page. A page never splits a customer in the queue, or a customer's day in the agenda.
- For each day that it lists, Moves shows the whole load against any limit, and marks the day if it's closed or over the limit. That load includes what has moved, what's on other pages and a coordinator's own business.
- A date that passes with no move recorded stays, and is shown as overdue. Its batch stays locked.
- A recorded move can't be undone, so the coordinator is shown the numbers and asked first.
- Mail may arrive out of order, so each mail links to where things stand now.
- A decision is refused if what it's about has changed since the person saw it. A selected row that changes is unselected, with a notice. A decision about several numbers or batches is saved for all of them or for none.
- Ten digits are a North American number. Any other starts with + and its country's code. Two spellings of a number are the same number, so a 0 just after the code is dropped, except in Italy and the few other countries that share/phones.stet lists. Nothing checks that a number has the right length for a country outside North America.
- A pasted list has one number on each line. A line is refused if its name has a run of ten or more digits, or of seven or more after a +, unless a list would read that run as the line's own number. A run's digits can be in any script, and it continues across spaces, dots, dashes, parentheses and invisible characters. Renaming takes any name.
- A pasted cell that's wrapped in double quotes is read without them, and can then have commas and tabs, but no line break. A doubled quote inside it is one quote. Other quotes are kept as they're typed, as are all of those in `"A" and "B"`.
- Empty cells at either end of a pasted line, or between its number and its name, are ignored, and so are invisible characters in or around a number. A line that has nothing else is skipped, but counts in line numbers.
- Besides the words that it shows, each search finds a number by any spelling that a pasted list takes, and by any of its digits in a row, however they're spaced. Digits after a + have to be its first. That's so in "Link numbers", under Numbers and in the queue.
- A business can list up to 1,000 numbers and 2,000 links.
- In any 24 hours, a customer's changes can name up to 50,000 numbers in their history, which is like 50 changes to each of 1,000. Past that they can only cancel a date, or rename a number or their business. Coordinators have no limit.
