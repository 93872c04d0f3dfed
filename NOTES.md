# Notes

## Open questions about the spec
1. **What is "a match played"?** We count every match that a club played, at home or away, so a
   match counts once for each of its two clubs. Counting only away matches would make a club's cost
   per match depend on how many of its matches were at home.
2. **Who pays when a match is called off and it's nobody's fault,** as with rain, or when neither
   club turns up? The spec only covers one club failing to turn up. We leave such a match out
   altogether, so a club that had already travelled bears that cost itself.
3. **Is a wasted journey capped by the standard fare?** We take it that it is, since it's a trip.
4. **Who says whether a match was played?** The spec doesn't say. Either club's secretary may, the
   other may dispute it, and the treasurer has the last word.
5. **May the treasurer also be a club's secretary?** We allow it, as small associations need it.
   They then claim for that club alone, like any other secretary.
6. **May the treasurer reject a claim that they don't believe?** The spec gives them no such power,
   so the standard fare is the only limit. They can see each claim, and ask the club to change it.

## Rules that must always hold

### The money
- A trip counts at the lower of what it cost and the standard fare for its journey.
- After the pool, every club bears the same allowed cost per match played. Rounding moves its total
  by less than a cent.
- Payments into the pool equal payments out, to the cent.
- A club that fails to turn up bears its opponent's wasted journey, and nobody else does.
- Wasted journeys stay out of the average. So do the matches that they were for.
- A season closes with its pool's balances. While it's closed, none of those change, and nor do its
  matches, results, fares or trips.
- A payment is never rewritten. One that's wrong is struck out, and recorded again.
- A statement's lines add up to its totals.
- No club pays in or draws out more than its balance, and the pool never pays out money that it
  hasn't received.

### Who may do what
- A secretary claims only for their own club, and a club claims only once for a match.
- Nobody else can add, change or withdraw a club's claim, not even the treasurer.
- A club can only claim for a match that it had to travel to, and not before the day of the match.
- Only the treasurer sets fares, and only the treasurer keeps the clubs, their secretaries, the
  venues, the seasons, the fixtures and the payments. An admin can do all that the treasurer can.
- A secretary can only report on their own club's matches, and can't change a result once it's in.
  They can dispute it, but can't take away or replace a dispute, or reopen the treasurer's result.

### Who may see what
- Someone who has joined sees nothing of the association until they're made a club's secretary.
- Every secretary sees the fixtures, the fares, the pool, the payments and what each trip counts at.
- Only a club's own secretaries and the treasurer see its notes, and what it spent above the fare.
- Only the treasurer sees people's email addresses.

## Other rules that a user would notice
- Amounts are in Jamaican dollars and cents, and dates go by Jamaica's clock.
- A fare or a trip is for one team, there and back, and is at most $1,000,000. Each direction has
  its own fare. A new season starts with the last one's fares.
- Changing a fare changes what every trip on that journey counts at, in that season alone.
- The home club only travels, and so only claims, if the match is at a neutral venue.
- A match counts once it has a result, even a disputed one. Its trip counts at nothing until it has
  been claimed and its journey has a fare.
- A claim stays but counts at nothing if the match is then called off, or its club is marked absent.
- A result can be recorded from the day of the match. One that the treasurer records can't be
  disputed, and only the treasurer can change or clear one.
- A club may have several secretaries, and a person has at most one club. Claims stay with the club
  when its secretary changes.
- Two clubs can only meet twice on one day if the matches have different divisions or rounds.
- A match that has a result or a claim keeps its clubs and its venue, and can't move to a future
  date or be removed. The treasurer can clear a result first.
- A club, a venue or a season can't be removed while it has matches, and no two of a kind share a
  name.
- Two names, or two divisions, count as the same if they differ only in case, in spacing, in
  characters that don't show or in the shape of an apostrophe.
- A league is drawn up for 2 to 30 clubs, on their own courts.
- A season can be closed once it has matches, all of them have undisputed results, and no trip is
  waiting for a fare. Unclaimed trips don't stop it, but the treasurer is warned.
- Payments are recorded only for a closed season, may be in parts, and can't be dated in the future.
  One can be struck out unless the pool has paid that money on. A season with no payments can be
  reopened.
