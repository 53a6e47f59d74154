# Notes

## Open questions
None.

## Rules that always hold
1. Numbers that are linked, directly or through others, move on the same day.
2. A batch has a date only while every number in it is accepted, so linking it to an unready number cancels its date. An accepted number is unready too, if its own batch is held up.
3. A batch has just the numbers that are linked to each other, and every number is in one batch. The numbers that are shown as holding it up are exactly those in it that aren't accepted.
4. A customer sees only their own business, and is never sent a day's load. Apart from the days' loads, nothing about one business makes any difference to what another's customer is told. Coordinators see them all.
5. Only the customer lists, renames, corrects, links and removes their numbers, writes their paperwork and picks their dates.
6. Only a coordinator accepts or rejects paperwork or records a move, and never for their own business.
7. The history is never rewritten, and each event names who made it and when.
8. A rejection always has a reason, and a new one has something visible in it.
9. Paperwork that changes has to be accepted again.
10. No change leaves a number newly accepted for two businesses, even when coordinators act at once.
11. A link is added or removed, and a number removed, only when the customer asks for that. It's never a side effect, except that a number's own links go with it when it's removed or corrected.
12. After a correction, the right number has exactly the name, paperwork and links that the wrong one had, and the wrong one is off the list. A correction that's refused changes nothing.
13. No number is newly given a date that has passed, is closed or is too soon, whether by a pick or by a link.
14. No customer's change raises a day's load past the daily limit, unless it's all one batch, even when customers act at once.
15. Only an admin changes the calendar. It never changes a date that's been picked, and never stops a cancellation, a removal, a rejection or the recording of a move.
16. A batch is locked from the start of its day until a coordinator records its move, calls it off or rejects one of its numbers. Meanwhile its customer can change nothing about it but names, and can't link anything to it.
17. A move is recorded only for a scheduled batch, on a day from its date up to today. A number that has moved never changes again, and nor do its links.
18. A pasted list that's accepted has no other number in any name. The first of README.md's limits says what counts as one.
19. A number's digits are always shown in their true order. Nothing that anyone types reorders a number or the app's words around it, on a screen or in a mail.
20. No line on the map seems to forward in a direction that wasn't noted. An arrowhead meets only the ends of lines that forward to its number.

## Other rules
These are the rules that neither SPEC.md nor README.md gives.

**Accounts**
- One account has one business, which colleagues can't share and nothing deletes. Coordinators can't set one up.
- A disabled customer's numbers stay in the queue, and keep their dates, until a coordinator rejects them or calls the move off.

**Text**
- A person's or a business's name, a reason or a required paperwork field that has only spaces, control characters and invisible characters is refused like an empty one. Invisible means Unicode's default ignorable characters, which include U+200B to U+200F, U+202A to U+202E, U+2060 to U+2069 and U+FEFF.
- Older data may have such a blank. A business with one for its name works as any other does. A number with one can be reviewed, corrected and removed, but the field has to be filled in for its paperwork to be resent.
- Text is saved and edited as it's typed, but shown without the invisible characters that could reverse it, which are U+061C, U+200F, U+202A to U+202E and U+2066 to U+2069. Text with Arabic, Hebrew or the like is shown on one line, in the direction of its first letter.

**Numbers and links**
- A business can list up to 1,000 numbers and 2,000 links.
- Ten digits are a North American number. Any other starts with + and its country's code. Two spellings of a number are the same number, so a 0 just after the code is dropped, except in Italy and a few other countries.
- A pasted list has one number on each line. Empty cells at either end of a line, or between its number and its name, are ignored, and so are invisible characters in or around a number. A line that has nothing else is skipped, but counts in line numbers.
- A pasted cell that's wrapped in double quotes is read without them, and can then have commas and tabs, but no line break. A doubled quote inside it is one quote. Other quotes are kept as they're typed, as are all of those in `"A" and "B"`.
- Besides the words that it shows, each search finds a number by any spelling that a pasted list takes, and by any of its digits in a row, however they're spaced. Digits after a + have to be its first. That's so in "Link numbers", under Numbers and in the queue.
- Forwarding can be noted in both directions. Removing a link or a number may split a batch, and each part keeps the date.
- Before a link changes any date, the customer is told how and why, and asked. If that's no longer true when they agree, as when the day has filled, the link is refused.
- A correction takes one number, spelled as in a pasted list but with no name. The right number waits as if its paperwork had just been resent, and the form says so first if that ends an acceptance or cancels a date.
- A customer who corrects a number on its batch's page stays on that batch. Any other tab or bookmark whose address has the wrong number says that it isn't on the list.

**Paperwork**
- The paperwork is the current provider, the name on its bill, the account number and an optional note. No files are uploaded. An acceptance may have a note too.
- "Add numbers" suggests the latest paperwork, without its note, as it opens.
- Two businesses may list the same number. Coordinators are warned, in the queue, on the business's screens and as they accept.
- An acceptance ends only with a rejection, changed paperwork, a correction or removal, and not when its customer is disabled. Until then, a decision that accepts the number for another business is refused, as is one that accepts it for two. The refusal names one such number and the other business, and nothing is mailed.
- If older data has a number accepted for two businesses, each can schedule and move it.

**The calendar**
- "Today" is the provider's day, in the time zone that an admin sets. Until then it's UTC.
- A day is open if it's one of the calendar's weekdays (there's at least one), and isn't one of its closed dates (up to 200). Those are saved in order, each once, and one that has passed stays until it's removed.
- The notice is 0 to 30 open days. With a notice of N, the earliest date is the Nth open day after today. With 0, it's the first open day from today on.
- The daily limit is 1 to 100,000 numbers, or none. Until the calendar is set, every day is open, with no notice and no limit.

**Dates and moves**
- Picking a date shows a month at a time, and starts at the first day that those batches can have, even if they already have a later one. If there's none within the year, it says to contact a coordinator, or for several batches, to pick their dates separately. Only batches that could be scheduled are told which days have room.
- The month marks a day that the calendar refuses as "closed", "too soon" or "full". Picking one is refused in the same words, unless another rule refuses it too. Numbers that already have the day count once in its load.
- A request that would change a locked batch is refused whole, even if it only picks the date that the batch has, and says to contact a coordinator. The customer's screens say why it's locked, and offer only renaming. Changing the paperwork of selected rows leaves out the locked ones, and says so. Before today is picked, the customer is told that it locks the batch at once, and asked.
- A date that passes with no move recorded stays, and is shown as overdue.
- A coordinator who calls off a move gives a reason, which the customer sees in their history.
- A canceled date doesn't come back by itself. If a batch's numbers have lost different dates, it shows the latest in the calendar.
- For each day that it lists, Moves shows the whole load against any daily limit, and marks the day if it's closed or over the limit. That load includes what's on other pages, and a coordinator's own business.

**Decisions and lists**
- A decision is refused if what it's about has changed since the person saw it. One about several numbers or batches, such as picking a date for them together, is saved for all of them or for none.
- A selected row that changes is unselected. There's a notice only if its digits are still in the table. So there's none for a number that has been corrected or removed, or that has left the queue.
- Coordinators get the queue and the agenda in pages of up to 1,000 numbers, and the queue's search covers just its page. A page never splits a customer in the queue, or a customer's day in the agenda.

**History and mail**
- A correction is one event in the history, with both numbers, and a date that it cancels is another. Earlier events keep the wrong number.
- The history's cap is that in any 24 hours, a customer's changes can name up to 50,000 numbers, which is like 50 changes to each of 1,000. Past that they can only cancel a date, or rename a number or their business. Coordinators have no cap.
- Mail may arrive out of order, so each mail links to where things stand now.
