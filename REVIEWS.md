# Reviews

## 9 January 2027, of 25eb4b2

One small bug was found. No wrong sum, lost record or way round the access rules was.

### Bug: a missing space or another apostrophe lets a match be listed, and claimed for, twice
- **Input.** The fare from Portland to Kingston is $20,000. The treasurer draws up a league for those two clubs from 5 December 2026, in the division `U21`, and then draws up the same league as `U 21`. Portland claims $18,000 for each "Kingston v Portland" on 5 December, and reports both as played.
- **Right answer.** The second league is refused, as it is for `u21`, and Kingston pays $9,000. NOTES.md says that two names or divisions are the same if they differ only "in spacing" or "in the shape of an apostrophe", and SPEC.md allows one claim per match.
- **What it did.** It added every match again with no warning, accepted both claims, and had Kingston pay $18,000.
- **The same happens** when adding one match, with `Under 21` and `Under21`, and with `Women's` and `Women‘s` (U+2018) or `Womenʼs` (U+02BC). Only `’` is caught. The clubs `St Ann's`, `StAnn's` and `St Ann‘s` can all be added too. src/naming.tests wants `1 2` and `12` kept apart, which NOTES.md doesn't say.

### For the owner to decide
Each of these was tried. They follow the written rules, but could hurt someone.
1. **A payout gives no warning of a dispute between other clubs.** Hanover has a $30,000 trip to Kingston. Portland has a $50,000 one, which Kingston reports as called off and Portland disputes. Both are within their fares. The form offers Hanover $15,000 with no warning, though it would warn of a match with no result. The treasurer pays that, and then decides "played", which leaves Hanover owing $5,000. Should it warn of every result that's disputed or not yet agreed?
2. **Raising a fare, even by mistake, shows every club what was spent above the old one.** Portland spent $26,543 against a fare of $20,000. While the fare was mistyped as $200,000, Hanover's secretary was shown $26,543. Is that acceptable?
3. **One bus can be repaid twice.** Hanover claimed the whole $30,000 fare for each of two matches at Kingston on one day. Both counted in full, and the treasurer can't reject a claim. Should the fare be a limit for the day?
4. **A treasurer can change any club's claim by first making themselves its secretary.** One cut Hanover's claim from $30,000 to $1. Only that claim's history shows it. Should a second person have to approve such an appointment?
5. **A club can draw on its own word that a match was played.** Portland reported "played" and drew $18,000 before Kingston had answered. The owner has already chosen to keep this.

### What was tried, and held
On the built server, by HTTP and in Chromium, with lost replies in a scene:
- **People:** a stranger, another club's secretary, a demoted treasurer, inviting or disabling someone of a higher rank, two admins demoting each other at once, and 268 accounts.
- **Repeats and races:** twelve copies of a payment and of a claim at once, double clicks, lost replies to a payment, two people editing one claim, and a change while the payment form or the Close question was open.
- **Input:** amounts at and past their limits, commas and a German browser, the years 0 and 9999, Jamaica's and New Zealand's time zones, and a formula or quotes in a club's name in the download.
- **Screens:** changing season with a fare half typed, searching with matches selected, and the Fares and Payments screens at 360 pixels with a long name.
- **Data:** a kill and a restart, and an upgrade of real payments from 5f639cb, kept every figure. With its log cut in half, the server starts from what's left, and only its own log says so.
- **Size:** leagues of 2 to 30 clubs have each pair once. With 8,700 matches, the pool, payments, matches and fares each came back in about 20 ms or less.
