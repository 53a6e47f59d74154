# Switchover

A phone provider's portal for businesses that are moving their numbers to it. A customer lists their numbers, and notes which forward to which or ring together. A mistyped number can be corrected, and keeps its links. The app gathers linked numbers into batches, draws each one, and names the numbers that are holding it up. Coordinators accept or reject each number's paperwork, the customer picks a date for any ready batch, and a coordinator records the move. An admin's calendar says which days are open, how much notice a date needs, and how many numbers can move in a day. A batch is locked from the start of its day, and a number is accepted for one business only. Customers get an email when a batch is ready, rejected, called off or moved, and each business has a history.

[NOTES.md](NOTES.md) has the rules, and any open question.

## Limits
- A customer is never sent a day's load, but is told whether the day has room for their own numbers. So by trying batches of different sizes, they can work out its load.
- A number that has moved can never be accepted for another business, since nothing ends its acceptance.
- The list of countries whose numbers keep a 0 after the code, in share/phones.stet, hasn't been checked against their numbering plans.

## Starting it

    ADMIN_EMAIL=you@example.com ADMIN_PASSWORD=a-long-password stet run --watch

Open http://127.0.0.1:8081, and sign in as that admin, who is also a coordinator. Set your time zone and your calendar under Settings, and invite other coordinators under People. To be a customer, create an account in a private window. `stet run` prints the mail that it would send, which has the code to join. It needs Node 22.15 or later.

    stet prove             # proves the claims
    stet test --scripts    # runs the tests, some of them in Chromium
    stet accept            # records the saved types, after they change

## How sure each rule is

**Proved,** for every input, of the functions in src/plan*.stet and src/grouping.stet:
- Numbers that are linked, directly or through others, have the same date, and only an accepted number has one. Every change to a plan keeps both rules. They're also part of the saved type, so they're checked on every call.
- A batch has just the numbers that are linked, every number is in exactly one batch, and a batch's holdups are exactly its numbers that aren't accepted. Neither list has a number twice.
- A date is given exactly when the whole batch is accepted, hasn't moved and isn't locked, the day is from today to 365 days ahead, and the calendar allows it. A move is recorded exactly when the batch has a date, and the day is from that date up to today. Each reaches the whole batch, and no other number.
- The calendar allows a day that all those numbers already have. Otherwise the day has to be open, have as many open days after today and up to it as the notice asks, and have room, given its load. The reason for a refusal is the first of those that fails. Adding up the load is only tested, and so is the test of whether a day is open.
- A link that touches a locked batch is refused. Otherwise, a link to an unready number cancels the date. Two ready batches keep a date that they share, or the only one if the calendar allows it for the joined batch, and otherwise lose it.
- A new number waits for a review, and so does resent paperwork. Rejecting or resending cancels that batch's date and no other, and accepting changes no date.
- A correction gives the right number exactly the wrong one's name, paperwork and links, with their kinds and directions, and takes the wrong one off the list. The right one waits for a review, its batch loses any date, and no other number changes. The same number changes nothing. Any other is refused exactly when it's already listed, or the wrong one is locked, has moved or isn't listed, so the limits on numbers and links never stop it. Reading what was typed, and keeping the number's place in the list, are only tested.
- Each change is refused only for the reasons in its claim, and leaves alone every link, name, paperwork, review and date that it isn't about. Removing a number takes just its own links. Which canceled date a batch shows is only tested.

**Proved of every mutation,** including any that's added later, and also checked on every save by `State.rules`:
- Only the customer changes their numbers, links and paperwork, or picks a date. Only a coordinator accepts, rejects or records a move. That it's never for their own business is checked on every call, since the proof rests on a test in `changes.save`.
- From the start of a batch's day, and while it's overdue, no save by its customer changes its date, numbers, links, paperwork or reviews.
- No number is newly given a date that's closed or too soon. Only an admin changes the calendar, and `calendar.set` changes nothing else.
- No save leaves a number newly accepted if the store's index counts more than one business that has it accepted. That the index has every accepted number is only tested.
- Changed paperwork waits for a review, no past date is picked, no move is recorded early, and what has moved never changes.
- A save that adds or removes a link, or removes a number, changes nothing else in the plan, apart from the dates in the batch that a new link is in. The one exception is a correction, where a single new number takes exactly the name, paperwork and links of the one that goes, and its batch may lose its date. So no link or number is lost as a side effect. The rule can't tell who meant to remove or correct one, so the compiler checks that only `linking.remove`, `listing.remove` and `listing.correct` call the functions for that.
- The history is never rewritten, and each event names who really made it, and when. That no change is left out of it is only tested.

**Checked on every save, and not proved:**
- No customer's change raises a day's load past the limit, unless it's all one batch. Loads come from an index, and that it counts the right numbers is only tested.
- A new rejection's reason, and each required field of new paperwork, has something visible in it. Paperwork that a correction carries over isn't new. Which characters are invisible is only tested.

These cover this build's changes, and not rows that were saved by another. A rule that allowed too much would be proved too, so src/state.tests breaks each one.

**Proved of what people are sent:**
- A business is sent to its customer and to coordinators, and to nobody else. It has exactly those batches and holdups, with their numbers and links as they're saved.
- The warning about a new link leaves out no date that would be lost, and no number that would be given one. The reason that it gives is only tested.
- Adding, changing or removing another customer's business makes no difference to a customer's reply, or refusal, from four of the six queries that they can call. It makes none to the warning about a link unless it changes that date's load, or to the days on offer unless it changes the load of one of them. That no load is sent is only tested. None of this covers timing.

The compiler also checks that nothing but `access.viewer` and the store's rules can unlock a business's rows, and that the indexes are only searched in src/state.stet, where each function that does so takes a `Staff`, is one of those rules or gives a day's load. src/main.stet lists what may ask for a load. The proofs take the store's and the sign-in's word for what they do.

**Only tested:**
- That a mutation's reply tells a customer nothing about another, and that no reply depends on another's history. The tests check that a stranger's replies are the same whatever another customer has listed, linked or scheduled, if there's no limit, and whoever's numbers fill a day, if there is.
- That each mutation passes on the numbers and the day that were asked for, with the calendar and that day's load, works out "today", and refuses a stale screen, and that the page sends what the person saw. The server is compared with a plain model, for two customers, on generated steps of every kind and on steps that race. Scenes add lost replies and crashes.
- That a refused correction changes nothing, which rests on the store's undoing any change that fails.
- That the month of days marks just those that would be refused, that Moves has the right loads and marks, and that the calendar never stops a cancellation, a removal, a rejection or the recording of a move.
- That an acceptance isn't refused without a clash, that a refusal names the other business, and that the store's rules let older data with a blank or with two acceptances be changed.
- Reading phone numbers and pasted lists, the coordinators' lists and their pages, the warnings about a number that two businesses list, the daily limit on a history, what the history and the mail say, and all that the screens draw. That a rejection has a reason is part of its type, and is checked as each request is read.

Three scripts in test/ use the built server. largest.py takes 1,000 numbers and 2,000 links through it, correcting one on the way, and then 1,000 batches with the longest calendar. longest.py gives each number the longest text. crowd.py checks that no coordinator's query grows with what more accounts list.

All the data is held in memory. Anyone may join, and one account can list about 4 MB, so thousands of full accounts could fill it. With 3,000 customers of 40 numbers each, the server used 92 MB, and each of the coordinators' lists took under 40 ms. Customers and People are sent whole, with a line for each.

## Finding your way
- src/plan.stet and its parts are the rules, as pure functions. Start there.
- src/state.stet is what's saved, and src/access.stet says who may see it. src/routes.stet lists the files of queries and mutations, which save a plan through src/changes.stet.
- site/ is the page, which starts in site/src/app.stet. share/ is what both sides use, including the provider's calendar.

The page uses Stet's data table, zoomable frame, dialogs, menus, combobox and toasts. It leaves out the tabs widget, since a business's three screens each have an address and so are links. The month of days is drawn by hand, since there's no date picker among the parts, the data table is for rows of records, and widgets/list_keys moves along only one axis.

## Putting it online
Stet's pages are experimental.

For a hosting service, run `stet release --verify --target x86_64-linux-gnu` and then `stet deploy docker`, which adds a Dockerfile and out/backup. Ship everything in out/, and give it these settings. `stet doc DEPLOY BACKUPS` has the rest.
- HOST=0.0.0.0 serves other machines, and PORT is 8080 by default. HOSTS lists the names that people call it by, separated by commas, such as notes.example.com or a router's nas.lan or nas.fritz.box. The server refuses any other, apart from an address or a local name such as localhost.
- STET_BEHIND_PROXY=https says that a proxy in front of it handles TLS. With no proxy, as on a local network, set it to `none`. Passwords and cookies then travel unencrypted.
- DATA is the folder that it saves in, which has to be on a disk that lasts. After the first start, set DATA_THERE=1, so that it won't start empty if that disk is missing. Back it up with `out/backup --from FOLDER --to NEW_FOLDER`, and never with cp.
- ADMIN_EMAIL and ADMIN_PASSWORD add an admin. Use an address that's yours, since its mail can reset the password. If no admin can sign in, a new address adds another.
- SMTP is the mail relay's HOST:PORT, and SMTP_LOGIN is user:password@HOST if it needs a login. MAIL_FROM is the sender's address, and SITE_URL is where a mail's links lead.
- Without the mail settings the server starts, but nobody can join or be invited. `SMTP=log` prints the mail instead.

Admins give roles, and can demote or disable each other. Coordinators can invite customers and disable them.
