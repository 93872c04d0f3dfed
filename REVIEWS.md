# Reviews

## 9 January 2027, of 25eb4b2

One small bug was found. No wrong sum, lost record or way round the access rules was.

### Bug: a missing space or another apostrophe lets a match be listed, and claimed for, twice
- **Input.** The fare from Portland to Kingston is $20,000. The treasurer draws up a league for those two clubs from 5 December 2026, in the division `U21`, and then draws up the same league as `U 21`. Portland claims $18,000 for each "Kingston v Portland" on 5 December, and reports both as played.
- **Right answer.** The second league is refused, as it is for `u21`, and Kingston pays $9,000. NOTES.md says that two names or divisions are the same if they differ only "in spacing" or "in the shape of an apostrophe", and SPEC.md allows one claim per match.
- **What it did.** It added every match again with no warning, accepted both claims, and had Kingston pay $18,000.
- **The same happens** when adding one match, with `Under 21` and `Under21`, and with `Women's` and `Women‘s` (U+2018) or `Womenʼs` (U+02BC). Only `’` is caught. The clubs `St Ann's`, `StAnn's` and `St Ann‘s` can all be added too. src/naming.tests wants `1 2` and `12` kept apart, which NOTES.md doesn't say.

### For the owner to decide
Each of these was tried. They follow the written rules, but could hurt someone.
1. **A payout gives no warning of a dispute between other clubs.** Hanover has a $30,000 trip to Kingston. Portland has a $50,000 one, which Kingston reports as called off and Portland disputes. Both are within their fares. The form offers Hanover $15,000 with no warning, though it would warn of a match with no result. The treasurer pays that, and then decides "played", which leaves Hanover owing $5,000. Should it warn of every result that's disputed or not yet agreed?
2. **Raising a fare, even by mistake, shows every club what was spent above the old one.** Portland spent $26,543 against a fare of $20,000. While the fare was mistyped as $200,000, Hanover's secretary was shown $26,543. Is that acceptable?
3. **One bus can be repaid twice.** Hanover claimed the whole $30,000 fare for each of two matches at Kingston on one day. Both counted in full, and the treasurer can't reject a claim. Should the fare be a limit for the day?
4. **A treasurer can change any club's claim by first making themselves its secretary.** One cut Hanover's claim from $30,000 to $1. Only that claim's history shows it. Should a second person have to approve such an appointment?
5. **A club can draw on its own word that a match was played.** Portland reported "played" and drew $18,000 before Kingston had answered. The owner has already chosen to keep this.

### What was tried, and held
On the built server, by HTTP and in Chromium, with lost replies in a scene:
- **People:** a stranger, another club's secretary, a demoted treasurer, inviting or disabling someone of a higher rank, two admins demoting each other at once, and 268 accounts.
- **Repeats and races:** twelve copies of a payment and of a claim at once, double clicks, lost replies to a payment, two people editing one claim, and a change while the payment form or the Close question was open.
- **Input:** amounts at and past their limits, commas and a German browser, the years 0 and 9999, Jamaica's and New Zealand's time zones, and a formula or quotes in a club's name in the download.
- **Screens:** changing season with a fare half typed, searching with matches selected, and the Fares and Payments screens at 360 pixels with a long name.
- **Data:** a kill and a restart, and an upgrade of real payments from 5f639cb, kept every figure. With its log cut in half, the server starts from what's left, and only its own log says so.
- **Size:** leagues of 2 to 30 clubs have each pair once. With 8,700 matches, the pool, payments, matches and fares each came back in about 20 ms or less.

## 9 January 2027, a second review, of 62cbfc2

This one looked where the first didn't. It found one small bug, and no wrong sum, lost record or way round the access rules. The code hasn't changed since the first, so that review's bug and questions still stand.

### Bug: searching for a match by its name misses it, or finds only the return match
- **Input.** The season has "Portland v Kingston" on 3 October 2026, at Port Antonio, and "Kingston v Portland" on 21 November, at Half Way Tree. On the Matches screen, a secretary searches for `Portland v Kingston`, just as the list writes it.
- **Right answer.** The 3 October match is among the results, since that's its name in the list and on its own page.
- **What it did.** It listed only "Kingston v Portland" of 21 November. Someone who trusts the one result would open the wrong match, and "It was played" is saved with no question, and can't be undone by a secretary.
- **With the two matches on 5 and 19 December,** a search for either name finds nothing, as if neither were listed. `Kingston Portland`, with no "v", finds both of the October and November pair.

### For the owner to decide
Each of these was tried. They follow the written rules, but could hurt someone.
1. **A treasurer can change a claim under its secretary's name.** Portland's secretary is Pat. A treasurer invited a second address of their own as "Pat", for Portland, and cut the claim from $18,000 to $1. Its history reads "Made at $18,000.00, Pat" and "Changed from $18,000.00 to $1.00, Pat", to the real Pat and to an admin alike. Only Set-up's list of people shows that there are two, and a secretary can't open it. This gets round the trace that the first review's question 4 relies on. Also, every admin that ADMIN_EMAIL adds is called "Admin", and no name can be corrected once its invitation is accepted. Should two people be allowed one name?
2. **Starting a season takes an earlier one's jobs off the first screen.** Hanover had a $30,000 trip to claim in the League when the treasurer started the Cup. Its secretary's first screen then showed nothing to do, and the job was only there on choosing the League. The treasurer closed the League, which only warns of an unclaimed trip, and the claim was then refused. A request to agree to "called off" drops out of sight in the same way, though that does stop the closing. Should the to-do list cover every open season?
3. **A fare that's typed but not saved is dropped with no warning.** The Fares screen is a column of boxes, each with its own Save. The treasurer typed $25,000 over $20,000 in one, typed and saved another, and left the screen. The first was still $20,000. Searching or turning the page drops one too. Should it ask first, or save them all?
4. **Agreeing to a no-show doesn't fix what it costs.** Kingston agreed that it had stayed away when Hanover's claim was $1,000, and the treasurer confirmed the result. Hanover then raised the claim to the $30,000 fare, all of which Kingston bears. Kingston sees the new figure, but not that it changed, and can't dispute a claim. Should the club that pays be told?
5. **An invitation that the mail relay refuses looks like one that was sent.** With a 550 for the address, the request succeeds and the person stays "Invited". Only the server's log says that the mail never went. Should the list of people say so?

### What was tried, and held
On the built server, by HTTP and in Chromium, with the passing of days in a scene:
- **Accounts:** inviting an address that's in use, in capitals or with a header in it; the link of an invitation that was replaced, withdrawn or disabled; a reset link and a second session after a change of password; a request from another site; and restarting with ADMIN_EMAIL set to a disabled admin or a secretary.
- **Sessions:** one that ends with a claim half typed, followed by the same person or another club's secretary signing in; Back after signing out; and a secretary losing their club with its claim on the screen.
- **Mail:** a relay that's down while the server is killed, and a refused and a hanging address ahead of a good one. The good mails arrived.
- **Changing things under a form:** Back to another season with a payment or the Close question open; a dispute during the treasurer's decision; a colleague's edit during a withdrawal; a club renamed during a league's form; and a first balance arriving during a deposit's.
- **Days:** a tab left open overnight, or hidden for three days, offers the right date for a payment.
- **Input:** a slash in a season's name in the download, a comma in a club's name in the Fares filter, fares such as `20k` and `20,00`, and addresses with a bad season, page, sort or filter.
- **Data:** an open and a closed season saved by 3941c95, from before clubs had to agree, kept their pools, a dispute and their accounts.
- **Size:** with 8,700 matches, the pool, a statement, the matches and the fares each drew in about a second or less in Chromium.

Backups weren't tried, since `stet deploy docker`, which makes out/backup, doesn't run with this copy of Stet.
