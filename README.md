# Equal Travel for Every Club

This is a web app for a Jamaican netball association. It evens out the cost of away matches, so that a rural club pays no more per match than one in town.

The **treasurer** lists the clubs, draws up a season's matches and sets a standard fare for each journey. Each club's **secretary** says whether a match was played, and claims what the trip cost. The app finds the average allowed cost per match, and shows which clubs pay into the pool and which draw from it. The treasurer records their payments as the season goes, closes it at the end, and then records what's left until the pool is empty.

A secretary's report that a match was called off, or that the other club didn't turn up, waits for that club to agree. Either club can dispute a secretary's result, and the treasurer has the last word. [NOTES.md](NOTES.md) has the rules in full.

## Trying it

You need Stet, and Node 22.15 or later. Run this in the project's folder. It saves its data in data/, and prints any mail instead of sending it.

    ADMIN_EMAIL=you@example.com ADMIN_PASSWORD=a-long-password stet run

1. Open http://127.0.0.1:8080, and sign in with that address and password. You're now an admin, which is a treasurer who can also give people roles.
2. Choose **Set-up**, and then **Add a club**. Save Kingston, whose town is Half Way Tree. Add Portland, whose town is Port Antonio, in the same way.
3. Choose **People**, and then **Invite someone**. Invite Pat, at pat@example.com, as the secretary of Portland. The terminal prints Pat's invitation, which has a link in it.
4. Choose **Seasons**, and then **Start a season**. Call it League.
5. Choose **Matches**, and then **Add a match**. Date it 5 December 2026, with Kingston as the home club and Portland as the away club.
6. Choose **Fares**. Type 20000 as the standard fare from Portland to Kingston, and press the **Save** beside it.
7. Open Pat's link in a private window, and set a password of at least eight characters. Choose **Sign in with it**, and sign in as pat@example.com.
8. Pat's first screen has one job, **Claim for the trip, and say if it was played**. Open it, and press **It was played**. Then press **Claim for this trip**, and save 18000 as what the trip cost.
9. Choose **Pool**.

The trip cost less than its fare, so all $18,000.00 of it is allowed. The match counts once for each club, so the average cost per match is $9,000.00. Kingston pays in $9,000.00, and Portland draws it out.

| Club | Played | Allowed | Fair share | No-shows | Balance |
|-|-|-|-|-|-|
| Kingston | 1 | $0.00 | $9,000.00 | $0.00 | Pays $9,000.00 |
| Portland | 1 | $18,000.00 | $9,000.00 | $0.00 | Draws $9,000.00 |

The treasurer records that money, and closes the season, under **Payments**.

## Limits that a treasurer has to know

**Claims and results**
- You can't reject a claim, so the standard fare is its only limit. If one bus serves several matches, its club can claim up to the whole fare for each.
- "Played" needs no agreement, so a false one is only caught by a dispute. The club may have drawn on it by then.
- A claim can rise, up to the fare, after a no-show has been agreed or decided. The club that pays sees the new figure, but isn't told that it changed, and can't dispute it.
- A treasurer's result needs no agreement, even if they're the secretary of one of its clubs.
- A dispute from an early release may not name its club. It counts for its author's present one, so if they've been moved, their old club can dispute again.

**People**
- A treasurer can make themselves any club's secretary, and then change its claims. Only each claim's history shows that.
- Two people can share a name, and a history shows only the name. So a treasurer could invite a second "Pat" and change a claim as Pat. A name can't be corrected once its invitation is accepted, and every admin that ADMIN_EMAIL adds is called "Admin".
- People join by invitation only, so nobody can join until mail works. An invitation that the mail relay refuses looks sent, and only the server's log says that it wasn't.
- A treasurer can disable anyone who isn't a treasurer or an admin. An admin can demote or disable any other admin.

**Fares, names and dates**
- A fare that's typed but not saved is dropped with no warning when you search, turn the page or leave the screen. Each fare has its own Save.
- Every club sees what a trip counts at. So raising a fare, even by mistake, shows them what was spent, up to the new fare.
- Two clubs can only meet twice on one day in different divisions, and no two clubs, venues or seasons share a name. Names and divisions are compared without their case, characters that don't show, or any space that isn't between two digits, and ' ’ ‘ ʼ `` ` `` and ´ are all one apostrophe. Other spellings count as different, such as "U21", "U-21" and "Under 21", or "Women's" and "Womens", so a match that's entered under two of those can be claimed for twice.
- A match or a payment has to be dated in the years 2000 to 2099. A fare, a claim or a payment into an open season is at most $1,000,000.

## What's proved, and what's only tested

`stet prove` shows that these hold for every input:
- **The pool.** A trip counts at the lower of its cost and its fare. Each club's share is the average for each match that it played, to within a cent. A wasted journey stays out of the average, and is charged to the club that stayed away. The balances to pay equal the balances to draw.
- **Payments.** What the pool holds, plus what's left to pay, equals what's left to draw. No payment overdraws the pool, goes over its club's limit or changes a balance. None is rewritten, and one only stops counting by being kept as struck out.
- **Claims.** Only a club's own secretary makes or changes its claim. It has at most one for a match, and only if it had to travel there. Each change adds one true entry to a history that's never altered.
- **Results and closing.** Only the treasurer changes the clubs, secretaries, venues, seasons, matches, fares and payments, or replaces or clears a result. A season closes with its pool's balances, and only once every result and fare is decided. Its balances, matches, results, fares and trips then stay fixed until it's reopened.
- **Fair requests.** In an open season, from a screen that's up to date, a club's first claim for a journey that it made is accepted. So are its first dispute of a secretary's result, and the closing of a season that's ready.
- **Privacy.** None of the ten queries that a secretary can use tells another club a trip's note, its history or what it cost above its present fare. They tell a member who is waiting for a club nothing that's saved, but their own name.
- **Lists.** A secretary's first screen is sent each of their club's jobs in an open season, once, and no others. Each average that the Fares screen is sent is of just that journey's trips.

The proofs trust Stet's store and its sign-in. They don't show that a request never crashes, say nothing of timing, and don't vouch for what an earlier release saved. On starting, the server only checks that no pool is overdrawn, and that whatever a match, a result or a payment refers to exists.

These are only tested:
- The screens and the download show the right figures under the right club, and a statement's lines add up to its totals.
- The loose ends are counted and worded rightly, and a search finds its rows.
- Other valid requests succeed, such as correcting a claim or recording a payment.
- The reply to a change gives no trip away, and only the treasurer sees email addresses.
- Names and divisions are compared as above, a league is drawn up fairly, and a new season gets all of the last one's fares.
- Accounts, invitations and roles work, and an earlier release's rows are upgraded rightly.
- The app copes with stale screens, races, late requests, lost replies and crashes.

## Working on it

    stet run --watch      # serves the page at http://127.0.0.1:8081, and follows your edits
    stet test --scripts   # runs the tests, and then tries the built server
    stet prove            # proves the claims
    stet accept           # records the saved types, after they change

The server is in src/. Start with records.stet and state.stet for the data and its rules, access.stet for who may do what, and pool.stet for the sums. The tests are beside the code, and src/proofs/ has the longer proofs. The page is in site/src/, with a file for each screen, and share/ has what both sides use. [AGENTS.md](AGENTS.md) says what to keep up as you change it.

The page uses Stet's look, data_table, dialog, menus, toasts, icons and avatar. It leaves out tabs, since Set-up's sections are links with their own addresses, and combobox, since an association's few clubs fit in a select, a menu or a group of checkboxes. It leaves out data_table's grid, since fares have to be easy to edit on a phone, and each one's form guards against another treasurer's change. The chart is drawn by hand, as there's no part for one.

## Putting it online

Stet's pages are experimental. This one needs at least Safari 17, Chrome 114 or Firefox 125.

For a hosting service, run `stet release --verify --target x86_64-linux-gnu` and then `stet deploy docker`, which adds a Dockerfile and out/backup. Both need Stet's extra tools, which are a separate download, so neither they nor a backup have been tried for this app. Ship everything in out/, and give it these settings.
- HOST=0.0.0.0 serves other machines, and PORT is 8080 by default. HOSTS lists the names that people call it by, separated by commas, such as travel.example.com. The server refuses any other, apart from an address or a local name such as localhost.
- STET_BEHIND_PROXY=https says that a proxy in front of it handles TLS. With no proxy, as on a local network, set it to `none`. Passwords and cookies then travel unencrypted.
- DATA is the folder that it saves in, which has to be on a disk that lasts. After the first start, set DATA_THERE=1, so that it won't start empty if that disk is missing.
- ADMIN_EMAIL and ADMIN_PASSWORD add an admin. Use an address that's yours, since its mail can reset the password. If no admin can sign in, a new address adds another.
- SMTP is the mail relay's HOST:PORT, and SMTP_LOGIN is user:password@HOST if it needs a login. MAIL_FROM is the sender's address, and SITE_URL is where a mail's links lead.

Back up the data with `out/backup --from FOLDER --to NEW_FOLDER`, and never with cp. Keep the copy on another machine, since losing this one loses everything since the last backup. Take one before upgrading from a release that had no payments on account, since that release can't open the data afterwards.
