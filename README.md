# Equal Travel for Every Club

A web app for a Jamaican netball association, which evens out the cost of away matches so that a rural club pays no more per match than one in town.

The **treasurer** lists the clubs, draws up a season's matches and sets a standard fare for each journey. Each club's **secretary** says whether a match was played, and claims what the trip cost. Everyone sees the average allowed cost per match, which clubs pay into the pool and which draw from it, and a statement for each club. At the end the treasurer closes the season, and records the payments until the pool is empty. [NOTES.md](NOTES.md) has the rules, and the questions that the spec leaves open.

## Starting it

    ADMIN_EMAIL=you@example.com ADMIN_PASSWORD=a-long-password stet run --watch

Open http://127.0.0.1:8081, sign in as that admin, and follow the steps on the first screen. It needs Node 22.15 or later, and prints the mail that it would send.

Anyone can join, with a code that's mailed to them, but sees nothing until the treasurer gives them a club. Treasurers can also invite people, and disable those who aren't treasurers or admins. An admin is a treasurer who can give roles, and can demote or disable any other admin.

    stet prove            # proves the claims
    stet test --scripts   # runs the tests, and then tries the built server
    stet accept           # records the saved types, after they change

## What's proved, and what's only tested

**Proved about the sums** (src/pool.stet and src/travel.stet), for any matches and costs:
- Payments into the pool equal payments out, to the cent.
- Each club's share is less than a cent from the exact average times the matches that it played. Its balance leaves it bearing that share and the journeys that it made others waste, and no other allowed cost.
- Only matches that were played go into the average, once for each club. A wasted journey is repaid to the club that made it, and charged to the one that stayed away.
- No trip counts at more than its journey's fare, and the function that caps it gives the lower of its two amounts.

Gathering a season's saved results and trips into those sums is only tested, against a plain model. So is that the cap is given what the club really claimed.

**Proved for every mutation** (src/state.stet), including any that's added later:
- Only a club's own secretary can make, change or withdraw its claim, and a claim is only made for a match that the club had to travel to, on or after its day. The table has room for one claim by each club for each match.
- Only the treasurer changes clubs, secretaries, venues, seasons, fixtures, fares and payments.
- A secretary only reports on their own club's matches, and can't change or remove a result's outcome.
- No match, result, fare or trip changes while its season is closed.

These say what's refused. That the right people succeed is only tested, as are the small functions that say which club travels, what day it is in Jamaica and whether a season is open.

**Checked on every write,** and tested, but not proved:
- A closed season's balances cancel out, and don't change. It isn't reopened while it has payments.
- No club pays or draws more than its balance, and the pool never pays out more than it has received.
- A match that has claims keeps its clubs and its venue, and nothing that a match refers to is removed.

**Privacy.** The compiler checks that only two functions can look inside a saved trip. One is proved to show it only to a viewer who is the treasurer or is from its club, and the other returns just what it counts at. Working out who the viewer is, and that no reply gives away a note, spending above a fare or an email address, are only tested.

**Only tested:** everything on the page, whose figures are read back against answers that were worked out by hand; that a match isn't listed twice; drawing up a league; when a season may be closed; and what happens with stale screens, races, lost replies and crashes.

## Finding your way

- src/ is the server. Start with records.stet and state.stet for the data and its rules, access.stet for who may do what, and pool.stet for the sums. Each .tests file is beside what it tests.
- site/src/ is the page, with a file for each screen. share/ has what both sides use.
- The page uses Stet's look, data_table, dialog, menus, toasts, icons and avatar. It leaves out tabs, since Set-up's sections are links with their own addresses; combobox, since an association's few clubs fit in a select or a group of checkboxes; and data_table's grid, since fares have to be easy to edit on a phone, and each one's form guards against another treasurer's change. The chart is drawn by hand, as there's no part for one.

## Putting it online
Stet's pages are experimental, and `stet doc KNOWN.pages` lists their known bugs.

For a hosting service, run `stet release --verify --target x86_64-linux-gnu` and then `stet deploy docker`, which adds a Dockerfile and out/backup. Ship everything in out/, and give it these settings. `stet doc DEPLOY BACKUPS` has the rest.
- HOST=0.0.0.0 serves other machines, and PORT is 8080 by default. HOSTS lists the names that people call it by, separated by commas, such as notes.example.com or a router's nas.lan or nas.fritz.box. The server refuses any other, apart from an address or a local name such as localhost.
- STET_BEHIND_PROXY=https says that a proxy in front of it handles TLS. With no proxy, as on a local network, set it to `none`. Passwords and cookies then travel unencrypted.
- DATA is the folder that it saves in, which has to be on a disk that lasts. After the first start, set DATA_THERE=1, so that it won't start empty if that disk is missing. Back it up with `out/backup --from FOLDER --to NEW_FOLDER`, and never with cp.
- ADMIN_EMAIL and ADMIN_PASSWORD add an admin. Use an address that's yours, since its mail can reset the password. If no admin can sign in, a new address adds another.
- SMTP is the mail relay's HOST:PORT, and SMTP_LOGIN is user:password@HOST if it needs a login. MAIL_FROM is the sender's address, and SITE_URL is where a mail's links lead.
