# Equal Travel for Every Club

A web app for a Jamaican netball association, which evens out the cost of away matches so that a rural club pays no more per match than one in town.

The **treasurer** lists the clubs, draws up a season's matches and sets a standard fare for each journey, beside which the app shows what its trips have really cost. Each club's **secretary** says whether a match was played, and claims what the trip cost. Everyone sees the average allowed cost per match, which clubs pay into the pool and which draw from it, and a statement for each club. The treasurer records payments on account as the season goes, closes it at the end, and then records what's left until the pool is empty. [NOTES.md](NOTES.md) has the rules.

A secretary's report that a match was called off, or that the other club didn't turn up, waits for that club to agree. "Played" doesn't, so **a false "played" is only caught by a dispute,** and the club may have drawn on it by then. A treasurer's result needs no agreement either, even if they're the secretary of one of its clubs. Each claim keeps a history, and a payment that's struck out stays in the ledger.

Two clubs can only meet twice on one day in different divisions, and no two clubs, venues or seasons share a name. Names and divisions are compared without their case, characters that don't show, or any space that isn't between two digits, and ' ’ ‘ ʼ `` ` `` and ´ are all one apostrophe. **Other spellings count as different,** such as "U21", "U-21" and "Under 21", or "Women's" and "Womens", so a match that's entered under two of those can be claimed for twice.

## Starting it

    ADMIN_EMAIL=you@example.com ADMIN_PASSWORD=a-long-password stet run --watch

Open http://127.0.0.1:8081, sign in as that admin, and follow the steps on the first screen. It needs Node 22.15 or later, and prints the mail that it would send.

People join by invitation only, and see nothing until the treasurer gives them a club. Treasurers invite them, which needs the mail settings below, and can disable those who aren't treasurers or admins. An admin is a treasurer who can give roles, and can demote or disable any other admin.

    stet prove            # proves the claims
    stet test --scripts   # runs the tests, and then tries the built server
    stet accept           # records the saved types, after they change

## What's proved, and what's only tested

The proofs are about the server's answers and what it saves. They trust Stet's store and its sign-in, and don't show that a request never crashes.

**Proved about a season's pool** (src/travel.stet, access.stet and pool.stet), for any saved matches, results, fares and trips:
- A trip counts at the lower of what its club saved and that season's fare for the journey, and at nothing if either is missing.
- The average is of the trips to that season's matches that were played, disputed or not. Each such match counts once for each of its clubs, and the average is rounded to the nearest cent for showing.
- A wasted journey stays out of the average. It's repaid to the club that made it, and charged to the one that stayed away.
- A club's share is the exact average times the matches that it played, to within a cent.
- Once it has settled up, the only allowed costs that a club bears are its share and the journeys that it made others waste. Its balance is never more than its own trips count at.
- The balances to pay equal the balances to draw, to the cent.
- Each line of a statement shows what its match adds to the club's account. That relies on a rule below, that no club claims for a match on its own court.

It's only tested that the pool screen and a statement's totals are sent these figures, that a statement lists each of its club's matches once, and that its lines add up to its totals. Generated seasons compare the pool, the statements and the journeys' figures with a plain model, in src/samples.tests.

**Proved about what each journey has cost** (src/fares.stet, spending.stet and access.stet), for each journey that the Fares screen is sent:
- Its trips are its club's claims for that season's matches at that place which were played, or which the opponent missed. Each match counts once.
- Its average is of what was spent on all of those, to the nearest cent, and half a cent goes up. It's marked just when that average is shown and is above the fare.
- The treasurer and the club's own secretaries get the average whenever there's a trip. **Other clubs get it just when every trip cost less than the fare,** since it would otherwise give away what was spent above the fare.

The code that works these out can't save anything, so they change no fare, trip or balance. It's only tested that every journey is listed once, under the right names.

**Proved about payments** (src/books.stet, payments.stet and settlement.stet), whether the season is open or closed:
- What a club has left is its balance, plus what it has paid in, less what it has drawn. That's the figure that limits its payments, in the rules below.
- In the figures that the payments screen is sent, what the pool holds plus what the clubs have left to pay equals what they have left to draw, to the cent. Once every club has settled up, the pool is empty.
- Recording a payment or striking one out never changes the average, a share or a balance.
- A payment is saved with the club, the direction, the amount and the date that were sent.

**It's only tested that each club is shown the right figures** for its balance, what it has paid in and drawn, and what it has left. That goes for the payments screen, its statement and the download, and for the lists of payments too.

**Proved about the first screen's to-do lists** (src/loose_ends.stet), as the server sends them:
- There's one for each open season, under its name, and none for a closed one.
- A secretary's has each of that season's matches that's waiting for their club to give a result, to agree to one or to claim, once, with just those jobs. It has no other match.
- Loose ends are sent just to the treasurer.

It's only tested that the loose ends are counted rightly, that a job has its match's date and opponent, and that the page draws and links them all.

**Proved about the payout form's warning** (site/src/ledger.stet): it has something to say just when a season's loose ends include an unclaimed trip, a trip with no fare, a past match with no result, or a result that's disputed or waiting for agreement. Its words and its numbers are only tested, and so is the form's showing it.

**Proved of every change to the saved data** (src/state.stet and conditions.stet), including any kind that's added later:
- Only a club's own secretary can make, change or withdraw its claim, and a claim is only made for a match that the club had to travel to, on or after its day. A club has at most one claim for each match. The treasurer says who a club's secretaries are, and can name themselves.
- Each change to a claim adds one entry to its history, with the right person, day and amounts. No entry is added otherwise, and none is ever altered or erased. A match on which a club has a history isn't removed, and keeps that club.
- Only the treasurer changes clubs, secretaries, venues, seasons, fixtures, fares, payments and other people's names.
- A secretary can only report on their own club's matches, and in their own name. They can give the first result, or agree to or dispute one that isn't the treasurer's. A club disputes a result at most once, and no secretary can change a dispute.
- A secretary's result can only be agreed to by a different person, in the other club.
- Only the treasurer can change or clear a result. No match gets one before its day.
- A match that has a claim or a result keeps its clubs and its venue, and isn't moved into the future or removed. Nor is anything that a match refers to removed.
- The same two clubs are never newly listed twice on one day in one division, even in different seasons. Doubles that an earlier release saved stay. Telling whether two divisions are the same is only tested.
- A match is only added or edited, and a payment only recorded, with a date in the years 2000 to 2099. Those that an earlier release saved with other years stay.
- A season only closes once every match has an undisputed result and no trip is waiting for a fare, and the balances that it saves are the pool's. A secretary's "called off" or "they didn't turn up" has to have been agreed, unless an earlier release saved it.
- While it's closed, no match, result, fare, trip or balance in it changes.
- Closing or reopening a season leaves its payments as they are.
- In an open season, a payment in is at most $1,000,000. A payout is at most what its club has left to draw, and none is made while one of that club's results in the season is disputed or waiting for agreement. In a closed season, money only goes the way that settles a club, up to what it has left.
- The pool never holds less than nothing.
- A club isn't removed while it has a payment that stands, nor a season once it has any payment.
- A payment isn't dated in the future. It's never rewritten, and only stops counting by being kept as struck out, with who did that and when. That record is never altered or erased.

What these rules rely on is proved too: which club travels and where to, that a club or a venue is in use, that a club has a history or payments, what the pool holds, whether a season is open, who counts as the treasurer, and what day it is in Jamaica.

The rules don't vouch for data that an earlier release saved. On starting, the server only checks that no pool is overdrawn, and that whatever a match, a result or a payment refers to exists. An old dispute that doesn't name its club counts for its author's present one, so if they've been moved, their old club can dispute again.

**Proved to be accepted,** so that refusing everything wouldn't pass:
- A secretary's first claim for a journey that their club has made, in an open season, unless the match has changed since they saw it. It's saved as it was sent. So is a correction, though it's only tested that a correction is accepted.
- A club's first dispute of a secretary's result, whatever the other club has said. The season has to be open, and the match and its result as the secretary saw them.
- On the same terms, an agreement from the club that's being waited for, by anyone but the person who reported the result. It's only tested that it can't carry over to the same result, cleared and reported again.
- Closing a season that has matches and is ready, unless its figures have changed since the treasurer saw them.
- Reopening a season, whatever payments it has, unless it has been renamed, closed or reopened since the treasurer saw it.
- A payment that's within the limits above, and striking one out unless the pool would then hold less than nothing. Only a club's own results hold up its payout. The decision to allow these is proved, and that the request then goes through is only tested.

That every other valid request succeeds is only tested. Setting a fare or recording a result is proved to save what was sent, and to change no other. A result is final just when it's the treasurer's.

**Privacy** (src/privacy.stet). The compiler checks that only three functions in src/access.stet, and the store's rules, can read a saved trip or its history, though any code could compare one with a guess. These are proved of the ten queries that a secretary can use, refusals included:
- Only the treasurer and a club's own secretaries learn anything of a trip's note, or of what it cost above its present fare. Every club sees what a trip counts at, so **raising a fare shows them what was spent, up to the new fare.**
- Only those same people learn anything of a claim's history. They get every entry, though showing those on the match's page is only tested.
- Someone who is waiting for a club learns nothing that the association has saved, apart from their own name.

A new query has to be added to that file's list, and the proofs say nothing of timing. It's only tested that the reply to a change gives no trip away, and that only the treasurer sees email addresses. The test makes every kind of request twice, with different secrets saved, and compares the replies. For a trip, it does so after each kind of result, with no result, with no fare, once it's withdrawn and in a closed season.

**Only tested:** everything on the page, whose figures are read back against answers that were worked out by hand; searching the matches and the fares; the upgrade of payments that an earlier release saved; that the ledger lists the payments that were struck out; accounts, invitations and roles; drawing up a league; that no two clubs, venues or seasons share a name; that a new season gets all of the last one's fares; and what happens with stale screens, races, late requests, lost replies and crashes.

## Finding your way

- src/ is the server. Start with records.stet and state.stet for the data and its rules, access.stet for who may do what, and pool.stet for the sums. Each .tests file is beside what it tests, and src/proofs/ has the longer proofs' lemmas.
- site/src/ is the page, with a file for each screen. share/ has what both sides use.
- The page uses Stet's look, data_table, dialog, menus, toasts, icons and avatar. It leaves out tabs, since Set-up's sections are links with their own addresses; combobox, since an association's few clubs fit in a select, a menu or a group of checkboxes; and data_table's grid, since fares have to be easy to edit on a phone, and each one's form guards against another treasurer's change. The chart is drawn by hand, as there's no part for one.

## Putting it online
Stet's pages are experimental, and `stet doc KNOWN.pages` lists their known bugs.

For a hosting service, run `stet release --verify --target x86_64-linux-gnu` and then `stet deploy docker`, which adds a Dockerfile and out/backup. Ship everything in out/, and give it these settings. `stet doc DEPLOY BACKUPS` has the rest.
- HOST=0.0.0.0 serves other machines, and PORT is 8080 by default. HOSTS lists the names that people call it by, separated by commas, such as notes.example.com or a router's nas.lan or nas.fritz.box. The server refuses any other, apart from an address or a local name such as localhost.
- STET_BEHIND_PROXY=https says that a proxy in front of it handles TLS. With no proxy, as on a local network, set it to `none`. Passwords and cookies then travel unencrypted.
- DATA is the folder that it saves in, which has to be on a disk that lasts. After the first start, set DATA_THERE=1, so that it won't start empty if that disk is missing. Back it up with `out/backup --from FOLDER --to NEW_FOLDER`, and never with cp.
- ADMIN_EMAIL and ADMIN_PASSWORD add an admin. Use an address that's yours, since its mail can reset the password. If no admin can sign in, a new address adds another.
- SMTP is the mail relay's HOST:PORT, and SMTP_LOGIN is user:password@HOST if it needs a login. MAIL_FROM is the sender's address, and SITE_URL is where a mail's links lead.

Nobody can be invited until mail works. Take a backup before upgrading from a release that had no payments on account, since that release can't open the data afterwards.
