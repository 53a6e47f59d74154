# Switchover

Switchover is a phone provider's portal for businesses that are moving their numbers to it. If one number forwards to another and they move on different days, calls can be lost in between. So the app gathers linked numbers into *batches*, and each batch moves on one day.

Three kinds of people use it:
- A **customer** lists their business's numbers with the paperwork for each, and notes which forward to which or ring together. They see which numbers are holding up each batch, and pick a date for any that's ready. Anyone with an address that gets mail can join as a customer.
- A **coordinator** works for the provider. They accept or reject each number's paperwork, and record each move or call it off.
- An **admin** is a coordinator who also gives out roles, and sets the time zone and the calendar. The calendar says which days are open, how much notice a date needs, and how many numbers can move in a day, which is the *daily limit*.

Each business has a history of who did what. Its customer gets an email when a batch is ready, is called off or has moved, and when paperwork is rejected. [NOTES.md](NOTES.md) has the rules that must always hold, the finer ones that aren't here, and any open question.

## Starting it
You need Stet, and Node 22.15 or later. Run this in the project's folder:

    ADMIN_EMAIL=you@example.com ADMIN_PASSWORD=a-long-password stet run --watch

The app is then at http://127.0.0.1:8081. It sends no mail, but prints each one in the terminal.

### An example
Open that address in two windows, one of them private, so that you can be both Ann, who is a customer, and the coordinator.

1. **Ann joins.** In the private window, press "Create an account", enter `ann@example.com`, the name `Ann` and the password `another-long-password`, and press "Join". Copy the code from the terminal, and press "Join" again. Name the business `Harbor Dental`, and press "Get started".
2. **She pastes three numbers.** Press "Add numbers", and paste these lines:

   ```
   415 555 0100, Main
   415 555 0101, Desk
   415 555 0102, Fax
   ```

   Enter `Bayline` as the current provider, `88-204` as the account number and `Harbor Dental LLC` as the name on the bill, and press "Send for review". She sees three batches under "Held up", and each says "Waiting for the coordinator's review".
3. **She links two.** Press "Link numbers", choose Main as this number and Desk as that one, and press "Add link". She now has two batches. One is "Main + 1 more", which is held up by Main and Desk, and the other is Fax.
4. **The coordinator accepts them.** In the other window, sign in as `you@example.com` with `a-long-password`. The first screen says "3 numbers wait for a review." Tick the box at the top of the table, press "Accept selected" and then "Accept paperwork", and it says "You're all caught up." Ann sees both batches under "Ready for a date", and the terminal shows the mail that tells her so.
5. **Ann picks a date.** Press "Pick a date" on "Main + 1 more", and choose today, so that the move can be recorded straight away. That's the first day on offer, since it's counted in UTC until you set a time zone. Press "Schedule". She's warned that picking today locks the batch, so press "Schedule and lock". The batch is now under "Scheduled", and says that it's locked.
6. **The coordinator records the move.** Open Moves, which says "2 numbers are due." Press "Record move", which lists Main and Desk and asks first, and then "Record the move". Ann gets another mail, and sees "2 of 3 numbers moved". Her batch is under "Moved", Fax is still ready for a date, and History lists the five things that were done to her numbers.

For real use, set the time zone and the calendar under Settings, which is in the account menu, and invite other coordinators under People.

## What is proved and what is only tested
A rule that's *proved* holds for every input. One that's *tested* has held for the inputs that were tried. These commands check them all:

    stet prove             # proves the claims
    stet test --scripts    # runs the tests, some of them in Chromium

### The main rules
These come from the brief, in [SPEC.md](SPEC.md).
- **Linked numbers move on the same day.** It's proved that numbers that are linked, directly or through others, have the same date. Every change keeps that rule, and it's also checked on every call.
- **A batch can be scheduled only while all its numbers are accepted.** It's proved that only an accepted number has a date. Every change keeps that rule too, and it's also checked on every call.
- **A link to an unready number cancels the date.** That's proved of every link that's added. A link to a batch whose day has come is refused.
- **The customer is shown exactly which numbers are holding up a batch.** It's proved that the page is sent exactly those that aren't accepted. What the screens draw is only tested.
- **Customers see only their own numbers.** It's proved that only its customer and coordinators can open a business. That a mutation's reply tells a customer nothing about another is only tested.

That the page sends what a person chose, and that the server hands just that to the proved functions, is only tested.

### The rules in full
A day's *load* is how many numbers, of all businesses, are scheduled for it or have moved on it. A batch is *locked* from the start of its day until a coordinator acts.

The proofs leave three things to the tests: working out today's date, telling whether a day is open, and adding up a day's load.

**Proved of a business's numbers, links and dates,** for every input to the functions in src/plan*.stet and src/grouping.stet:
- Every change keeps the first two of the main rules.
- A batch has just the numbers that are linked, and every number is in exactly one batch. Its holdups are exactly its numbers that aren't accepted. Neither list has a number twice.
- A batch is given a date exactly when all of it is accepted, it hasn't moved and isn't locked, the day is from today to 365 days ahead, and the calendar allows it.
- A move is recorded exactly when the batch has a date, and the day is from that date up to today. A date or a move reaches the whole batch, and no other number.
- The calendar allows a day that's open, gives enough notice and has room, and a refusal names the first of those that fails. A day has room if its load stays within the daily limit, or is all one batch. Numbers may always keep a day that they all have already.
- A link to a locked batch is refused. Otherwise, a link to an unready number cancels the date.
- Two ready batches that are linked keep a date that they share. If only one has a date, both get it if the calendar allows that. In any other case they have none.
- A new number waits for a review, and so does one whose paperwork is resent. Resending or rejecting cancels that batch's date, and no other. Accepting changes no date.
- A correction gives the right number exactly the wrong one's name, paperwork and links, with their kinds and directions, and takes the wrong one off the list. The right one waits for a review, its batch loses any date, and no other number changes.
- Correcting a number to itself changes nothing. Any other correction is refused exactly when the right number is already listed, or the wrong one is locked, has moved or isn't listed. So the limits on numbers and links never stop one.
- The other changes are refused only for a number that's locked, has moved or isn't listed, a number or link that's there already, a link that's missing or from a number to itself, or the limits on numbers and links.
- Each change leaves alone every link, name, paperwork, review and date that it isn't about. Removing a number takes just its own links.

Reading what was typed, and handing it to those functions, is only tested. The server can also refuse a change that they allow: if the screen was out of date, a required field is blank, another business has the number accepted, or the customer has reached the *history's cap*, which is on how much they can add to their history in 24 hours.

**Proved of every change that the server can save,** including any that's added later, and also checked on every save by `State.rules`:
- Only the customer changes their numbers, links and paperwork, or picks a date. Only a coordinator accepts, rejects or records a move. That it's never for their own business is checked on every call, and not proved.
- A customer can't change a locked batch's date, numbers, links, paperwork or reviews.
- No number is newly given a date that has passed, is closed or is too soon. Only an admin changes the calendar, and saving it under Settings changes nothing else.
- No number is newly accepted while the store's index shows that another business has it accepted. That the index has every accepted number is only tested.
- Changed paperwork waits for a review, no move is recorded early, and what has moved never changes.
- No link or number is lost along with some other change. A save that removes numbers takes just them and their links, and one that removes a link changes nothing else. A new link can change only its own batch's date. A correction can only replace one number, as above.
- The saved history is never rewritten, and each event has the account that really made it, and the time. That no change is left out is only tested, and so are the names that the history shows.

Those rules can't tell whether a customer meant to remove or correct something. So the compiler checks that only `linking.remove`, `listing.remove` and `listing.correct` call the functions for that.

**Checked on every save, and not proved:**
- No customer's change raises a day's load past the daily limit, unless it's all one batch. Loads come from an index, and that it counts the right numbers is only tested.
- A new name of a person or a business, a new rejection's reason, and each required field of new paperwork, has something visible in it. Paperwork that a correction carries over isn't new. Which characters are invisible is only tested.

These cover this build's changes, and not rows that were saved by another. A rule that allowed too much would be proved too, so src/state_rules.tests breaks each one.

**Proved of what the page is sent:**
- Only its customer and coordinators can open a business. They get exactly its batches and holdups, with their numbers and links as they're saved.
- The warning about a new link leaves out no date that would be lost, and no number that would be given one. Its reason, and that it's never a false alarm, are only tested.
- Another customer's business makes no difference to what a customer is told, or refused, when they ask for their account, today's date, a business or a history.
- Another customer's business changes the days on offer, or the warning about a link, only by changing the load of one of those days. That the load itself is never sent is only tested. How long a reply takes isn't covered.

The compiler also checks that nothing but `access.viewer` and the store's rules can unlock a business's rows, and that the indexes are only searched in src/state.stet and src/state_rules.stet, where each function that does so takes a `Staff`, is one of those rules or gives a day's load. src/main.stet lists what may ask for a load. The proofs take the store's and the sign-in's word for what they do.

**Only tested:**
- That a mutation's reply tells a customer nothing about another, and that no reply depends on another's history. The tests check that a stranger's replies are the same whatever another customer has listed, linked or scheduled, if there's no daily limit, and whoever's numbers fill a day, if there is.
- That each call passes on the numbers, link and day that were asked for, with the calendar and that day's load, and refuses a stale screen, and that the page sends what the person saw. The server is compared with a plain model, for two customers, on generated steps of every kind and on steps that race. Scenes add lost replies and crashes.
- That a refused correction changes nothing, which rests on the store's undoing any change that fails.
- That resending paperwork unchanged does nothing, unless it was rejected.
- That a corrected number keeps its place in the list, which number a batch is named after, and which canceled date it shows.
- That the month of days marks just those that would be refused, that Moves has the right loads and marks, and that the calendar never stops a cancellation, a removal, a rejection or the recording of a move.
- That an acceptance isn't refused without a clash, that a refusal names the other business, and that the store's rules let older data with a blank or with two acceptances be changed.
- That a pasted list has no other number in a name, that the searches find every spelling, that an open form's fields stay as they are, and that each dialog closes when it should.
- That no typed text reorders a number or the app's words. Scenes type the worst text into every field, and read the screens, dialogs and mail.
- That an arrowhead on the map meets only lines that forward to its number, on generated batches.
- That phone numbers and pasted lists are read rightly. The same goes for the coordinators' lists and their pages, the warnings about a number that two businesses list, the history's cap, what the history and the mail say, whom the mail goes to, and all that the screens draw. That a rejection has a reason is part of its type, and is checked as each request is read.

Four scripts in test/ use the built server. largest.py takes 1,000 numbers and 2,000 links through it, correcting one on the way, and then 1,000 batches with the longest calendar. longest.py gives each number the longest text. crowd.py checks that no coordinator's query grows with what more accounts list. reading_order.py asks Chromium where it draws each digit, beside names in Arabic and Hebrew.

## Limits
**Numbers and names**
- Nobody can always tell a name from a number. A pasted line is refused if its name has a run of ten or more digits, or of seven or more after a +, unless a list would read that run as the line's own number. A run's digits can be in any script, and it continues across spaces, dots, dashes, parentheses and invisible characters. So a shorter number such as "555 0101", or one that's broken up as in "415/555/0101", is taken as part of the name and isn't listed. And a name such as "Acct 1234567890" is refused, though the number can be given it by renaming.
- Numbers outside North America are barely checked. `+415 555 0100`, with the 1 forgotten, becomes a Swiss number, and one that's too short or too long is taken. Mexico's `+52 1 55…` and `+52 55…` count as two numbers, so two businesses can each have one accepted.
- The list of countries whose numbers keep a 0 after the code, in share/country_codes.stet, hasn't been checked against their numbering plans. The freephone number `+800 0123 4567` loses its 0, with no warning.
- A number that the first build saved with a 0 after its country's code, as in `+44 020 7946 0100`, isn't known to be the same as `+44 20 7946 0100`. It can be listed again, or accepted for a second business. Saving "Correct the number" untouched changes it, which ends its acceptance and its date.
- A field shows what's being typed as the browser draws it. So in "Add numbers", digits that follow an Arabic or Hebrew name can look out of order until they're sent. Inside a name or a note in those scripts, only a run of digits that a pasted list would count as a number is kept from left to right, so "555 0101" follows the text's direction. Mail relies on the reader's mail program to follow Unicode's rules for direction.
- The history shows names as they are now. If a mistyped number is later listed again, its old events get the new name.

**Dates and moves**
- A customer can get round the daily limit, by linking unrelated numbers, picking an empty day and removing the links. Moves then marks the day as over the limit.
- A customer is never sent a day's load, but is told whether the day has room for their own numbers. So by trying batches of different sizes, they can work out its load.
- "Cancel the move" doesn't ask first, and the same date may then be too soon or full.
- Changing the time zone can unlock a batch on its day, and the admin isn't told.
- A move that's recorded by mistake can't be undone. A number that has moved can never be accepted for another business, since nothing ends its acceptance.
- The history's cap stops a correction too, until the next day.

**Accounts**
- No screen ties a business to an email address, so a coordinator can't tell it from an impostor who has joined with the same names.
- Disabling an admin leaves their invitations working, even one to be an admin. Delete those under People.
- A disabled customer's numbers stay on Moves, with nothing to say that the account is disabled.

**Screens**
- A selected row whose number is corrected is unselected with no notice, so a decision about the selection leaves it out.
- If the dialog for a link or a date is dismissed while it waits for the server, that change is still saved. It then closes any dialog that has since been opened to link numbers, pick a date or fix paperwork.
- Remove can be refused once, as out of date, after a coordinator has decided on that number. A second try works.
- On a desktop, the map of a batch in which some 500 or more numbers branch from one can't be zoomed in far enough to read. The list under Links has every link.

**Size**
- All the data is held in memory. Anyone may join, and one account can list about 4 MB, so thousands of full accounts could fill it. With 3,000 customers of 40 numbers each, the server used 92 MB, and each of the coordinators' lists took under 40 ms. Customers and People are sent whole, with a line for each.

## Finding your way
- src/plan.stet and its parts are the rules, as pure functions. Start there.
- src/state.stet is what's saved, src/state_rules.stet says how that may change, and src/access.stet says who may see it. After a saved type changes, run `stet accept`. src/routes.stet lists the files of queries and mutations, which save a plan through src/changes.stet.
- site/ is the page, which starts in site/src/app.stet. share/ is what both sides use, including the provider's calendar and what's asked of required text.
- A file's tests are beside it, in a .tests file with the same name. Those that span several files are named for their subject, such as src/lock.tests, and src/readme.tests plays the example above.

The page uses Stet's data table, zoomable frame, dialogs, menus, combobox and toasts. It leaves out the tabs widget, since a business's three screens each have an address and so are links. The month of days is drawn by hand, since there's no date picker among the parts, the data table is for rows of records, and widgets/list_keys moves along only one axis.

## Putting it online
Stet's pages are experimental.

For a hosting service, run `stet release --verify --target x86_64-linux-gnu` and then `stet deploy docker`, which adds a Dockerfile and out/backup. Ship everything in out/, and give it these settings. `stet doc DEPLOY BACKUPS` has the rest.
- HOST=0.0.0.0 serves other machines, and PORT is 8080 by default. HOSTS lists the names that people call it by, separated by commas, such as notes.example.com or a router's nas.lan or nas.fritz.box. The server refuses any other, apart from an address or a local name such as localhost.
- STET_BEHIND_PROXY=https says that a proxy in front of it handles TLS. With no proxy, as on a local network, set it to `none`. Passwords and cookies then travel unencrypted.
- DATA is the folder that it saves in, which has to be on a disk that lasts. After the first start, set DATA_THERE=1, so that it won't start empty if that disk is missing. Back it up with `out/backup --from FOLDER --to NEW_FOLDER`, and never with cp.
- ADMIN_EMAIL and ADMIN_PASSWORD add an admin. Use an address that's yours, since its mail can reset the password. If no admin can sign in, a new address adds another.
- SMTP is the mail relay's HOST:PORT, and SMTP_LOGIN is user:password@HOST if it needs a login. MAIL_FROM is the sender's address, and SITE_URL is where a mail's links lead.
- Without the mail settings the server starts, but nobody can join or be invited. `SMTP=log` prints the mail instead.

Admins give roles, and can demote or disable each other. Coordinators can invite customers and disable them.
