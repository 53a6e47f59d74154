# Switchover

A phone provider's portal for businesses that are moving their numbers to it. A customer lists their numbers, and notes which forward to which or ring together. The app gathers linked numbers into batches, draws each one, and names the numbers that are holding it up. Coordinators accept or reject each number's paperwork, the customer picks a date for any ready batch, and a coordinator records the move. Customers get an email when a batch is ready, rejected, called off or moved, and each business has a history.

[NOTES.md](NOTES.md) has the rules, and the questions that the brief leaves open.

## Starting it

    ADMIN_EMAIL=you@example.com ADMIN_PASSWORD=a-long-password stet run --watch

Open http://127.0.0.1:8081, and sign in as that admin, who is also a coordinator. Set your time zone under Settings, and invite other coordinators under People. To be a customer, create an account in a private window. `stet run` prints the mail that it would send, which has the code to join. It needs Node 22.15 or later.

    stet prove             # proves the claims
    stet test --scripts    # runs the tests, some of them in Chromium
    stet accept            # records the saved types, after they change

## How sure each rule is

**Proved,** for every input, of the functions in src/plan*.stet and src/grouping.stet:
- Numbers that are linked, directly or through others, have the same date, and only an accepted number has one. Every change to a plan keeps both rules. They're also part of the saved type, so they're checked on every call.
- A batch has just the numbers that are linked, every number is in exactly one batch, and a batch's holdups are exactly its numbers that aren't accepted.
- A date is given exactly when the whole batch is accepted and hasn't moved, and the day is from today to 365 days ahead. A move is recorded exactly when the batch has a date, and the day is from that date up to today. Each reaches the whole batch, and no other number.
- A link to an unready number cancels the date. No link swaps one date for another, or gives a number one that has passed.
- Resent paperwork waits for a review, and accepting a number changes no date.

It's also proved that `access.viewer` lets in only a business's customer and coordinators, and the compiler checks that nothing but it and the store's rules can unlock a business's rows. The indexes hold each business's digits and two dates outside that lock, so that those don't leak is only tested.

**Checked on every save,** by `State.rules`, and tested by breaking each rule: who may change what, that nobody reviews their own paperwork, that changed paperwork waits for a review, that no past date is picked or early move recorded, that what has moved never changes, and that the history is never rewritten.

**Only tested:** that each mutation passes those functions the right numbers and the right "today", that a ready batch joins another's date, reading phone numbers, the history, the mail, and all that the screens show. The tests compare the server with a plain model on generated steps, and play scenes with stale screens, a race, lost replies and crashes. They check that a stranger's replies are the same whatever another customer has listed. test/largest.py takes 1,000 numbers and 2,000 links through the built server.

Coordinators' lists are sent whole, and all the data is held in memory. That hasn't been tried with thousands of customers.

## Finding your way
- src/plan.stet and its parts are the rules, as pure functions. Start there.
- src/state.stet is what's saved, and src/access.stet says who may see it. src/routes.stet lists the files of queries and mutations, which save a plan through src/changes.stet.
- site/ is the page, which starts in site/src/app.stet. share/ is what both sides use.

The page uses Stet's data table, zoomable frame, dialogs, menus, combobox and toasts. It leaves out the tabs widget, since a business's three screens each have an address and so are links.

## Putting it online
Stet's pages are experimental.

For a hosting service, run `stet release --verify --target x86_64-linux-gnu` and then `stet deploy docker`, which adds a Dockerfile and out/backup. Ship everything in out/, and give it these settings. `stet doc DEPLOY BACKUPS` has the rest.
- HOST=0.0.0.0 serves other machines, and PORT is 8080 by default. HOSTS lists the names that people call it by, separated by commas, such as notes.example.com or a router's nas.lan or nas.fritz.box. The server refuses any other, apart from an address or a local name such as localhost.
- STET_BEHIND_PROXY=https says that a proxy in front of it handles TLS. With no proxy, as on a local network, set it to `none`. Passwords and cookies then travel unencrypted.
- DATA is the folder that it saves in, which has to be on a disk that lasts. After the first start, set DATA_THERE=1, so that it won't start empty if that disk is missing. Back it up with `out/backup --from FOLDER --to NEW_FOLDER`, and never with cp.
- ADMIN_EMAIL and ADMIN_PASSWORD add an admin. Use an address that's yours, since its mail can reset the password. If no admin can sign in, a new address adds another.
- SMTP is the mail relay's HOST:PORT, and SMTP_LOGIN is user:password@HOST if it needs a login. MAIL_FROM is the sender's address, and SITE_URL is where a mail's links lead.
- Without the mail settings the server starts, but nobody can join or be invited. `SMTP=log` prints the mail instead.

Admins give roles, and can demote or disable each other. Coordinators can invite customers and disable them.
