# Notes

## Open questions about the spec
None.

## Rules that must always hold

### The pool
- A trip counts at the lower of what it cost and the standard fare for its journey.
- After the pool, every club bears the same allowed cost per match played, to within a cent in all.
  A match counts once for each of its two clubs, at home or away.
- A club that fails to turn up bears its opponent's wasted journey, up to the fare, and nobody else
  does. That journey and its match stay out of the average.
- The balances to pay equal the balances to draw, to the cent. A statement's lines add up to its
  totals.
- A season closes with its pool's balances. While it's closed, none of those change, and nor do its
  matches, results, fares or trips.
- The figures beside the fares count a trip at most once, under its own journey and season, and
  never change a fare, a trip or a balance.

### Payments
- What a club has left is its balance, plus what it has paid in, less what it has drawn. What the
  pool holds, plus what's left to pay, equals what's left to draw, and the pool never holds less
  than nothing. Each season's money is its own.
- A payment never changes the average, a share or a balance, and never stops a later claim, result,
  fare or correction. A club that turns out to have drawn too much has that left to pay.
- In an open season, any club may pay in up to $1,000,000 at a time, and in a closed one, up to what
  it has left to pay. A payout is at most what its club has left to draw, and what the pool holds,
  deposits included. It's refused while one of that club's results in the season is disputed or
  waiting for agreement.
- A payment is never rewritten or lost, even by closing or reopening. One that's wrong is struck
  out, and then counts for nothing, and is never altered or erased.
- A club isn't removed while it has a payment that stands, nor a season once it has any payment.

### Claims and results
- Only a club's own secretaries make, change or withdraw its claim, so the treasurer can't reject
  one. A club claims once for a match, only if it had to travel there, and not before the day.
- Every claim keeps a history of who made, changed or withdrew it, on what day, and the amount
  before and after. No entry is ever altered or erased.
- Two clubs are never newly listed twice on one day under divisions that count as the same.
- A secretary reports only on their own club's matches, and can't change a result once it's in. Each
  club may dispute a secretary's result once, even after agreeing to it. No secretary can take away
  or replace a dispute, or dispute the treasurer's result.
- A season never closes on one club's word that a match was called off, or that the other club
  stayed away, unless that was saved before clubs had to agree. The treasurer records the result, or
  the other club agrees to the very report that it saw, and never to a later one that says the same.

### Who may do and see what
- People join by invitation only, and a member sees nothing of the association until they're made a
  club's secretary.
- Only the treasurer keeps the clubs, secretaries, venues, seasons, fixtures, fares and payments,
  sets other people's names, and sees email addresses. An admin can do all that the treasurer can.
- Every secretary sees the fixtures, the fares, the pool, the payments and what each trip counts at.
  Only a club's own secretaries and the treasurer see its notes, its claims' histories and what it
  spent above the fare.
- Other clubs see a journey's number of trips. They see its average only if there's a fare and every
  trip cost less than that, and never see it marked as above the fare.
- Every job that's waiting for a club in an open season is on its secretaries' first screen, once,
  and no other club's job is.

## Other rules that a user would notice

### Clubs, people and matches
- Amounts are in Jamaican dollars and cents, and dates go by Jamaica's clock.
- A club may have several secretaries, and a person has at most one club. Claims stay with the club.
- Inviting someone again, before they've accepted, replaces their name, their role and their club.
- A club, a venue or a season can't be removed while it has matches. Removing a season removes its
  fares. Removing a club or a venue removes its fares from the open seasons, and leaves a club's
  secretaries waiting for another.
- A league is drawn up for 2 to 30 clubs, on their own courts.
- A match that has a result or a claim keeps its clubs and its venue, and can't move to a future
  date or be removed. Once a claim is withdrawn, the match still can't be removed or lose that club.
- A search of the matches or the fares lists every row that shows all of its words, in any order.

### Fares and claims
- A fare or a trip is for one team, there and back. Each direction has its own fare, and the home
  club only travels if the match is at a neutral venue.
- A new season starts with the last one's fares. Changing one changes what every trip on that
  journey counts at, in that season alone.
- Beside each fare is the number of its claimed trips whose match was played or whose opponent
  stayed away, and the average that was spent on them, if there are any. That's to the nearest cent,
  with half a cent going up, and is marked if it's more than the fare.
- A match counts once it has a result, even one that's disputed or not yet agreed. Its trip counts
  at nothing until it has been claimed and its journey has a fare.
- A match that's called off, as for rain or when neither club turns up, is left out altogether. A
  claim for it stays but counts at nothing, as does that of a club that's marked absent.
- A claim's history is shown on the match, even once it's withdrawn. A new note is an entry with the
  same amount before and after, and so is a colleague's saving the claim as it is. Old notes go.

### Results and closing
- A result can be recorded from the day of the match. Only the treasurer can change or clear one,
  which ends its disputes.
- A club's report of its own absence needs no agreement. A result that does is on the other club's
  to-do list until that club agrees or disputes it, or the treasurer records or clears it. Whoever
  reported it can't agree, even from the other club, and nor can a club that has disputed it.
- The match shows whose answer it's waiting for, who agreed, and each dispute with its club. The
  list of matches says "Not yet agreed", unless the result is disputed.
- A season can be closed once it has matches, all of them have results, none is disputed or waiting
  for agreement, and no trip is waiting for a fare. Unclaimed trips only bring a warning.
- A season can be reopened, and its payments then count against the new balances. A Close or a
  Reopen is refused if the season has been closed or reopened since it was shown.

### Payments
- A payment may be a part of what's left, and can have any date from 2000 up to today, even a payout
  that's dated before its money came in. It's refused if its club's balance or payments have changed
  since they were shown.
- In an open season, the payout form counts every club's trips that are unclaimed or have no fare,
  past matches with no result, and results that are disputed or waiting for agreement. One that's
  both counts as disputed. That warning doesn't stop the payout.
- A payment can be struck out, in an open season or a closed one, unless the pool would then hold
  less than nothing. It stays in the ledger, crossed out, with who did that and when, and keeps its
  direction and its club's name even if that club is removed.

### Screens
- The first screen shows the newest season's pool. Above it are a secretary's jobs and the
  treasurer's loose ends for each open season, oldest first, under its name. An open season's own
  pool screen lists only its own.
- Once a season has a payment that stands, its pool screen says that its lists are before payments,
  and links to the payments screen.
- The payments screen shows what the pool holds, the ledger, and each club that has a balance or a
  payment that stands. In an open season it says that the figures may still change. Its buttons say
  which way the money goes: "Receive from club" and "Pay out to club".
- A statement leads with its club's balance, or once the club has a payment that stands, with what's
  left or that it's settled. Those payments are listed under the balance, oldest first. A club that
  comes out even isn't said to pay or to draw.
- The pool's download ends with Paid in, Drawn, Left to pay and Left to draw. A club that has only
  payments gets a row there if any of them stands, but isn't in the pool screen's working.

### What earlier releases saved
- A match or a payment that's dated outside 2000 to 2099 stays, and still counts. Such a match's
  date has to be corrected for any other edit of it to be saved.
- Doubles stay, and stop no claim, result or closing. Such a match can be edited if it keeps its
  day, its clubs and its division just as they are, or stops being a double. Such a club, venue or
  season can keep its name.
- A claim that has no history starts one at its next change.
- A dispute that doesn't name its club counts for neither, if its author's club isn't in the match.
