# Notes

## Open questions about the spec
None.

## Rules that must always hold

### The money
- A trip counts at the lower of what it cost and the standard fare for its journey.
- After the pool, every club bears the same allowed cost per match played. Rounding moves its total
  by less than a cent. A match counts once for each of its two clubs, at home or away.
- The balances that clubs pay into the pool equal those that they draw from it, to the cent.
- What a club has left is its balance, plus what it has paid in, less what it has drawn. Above zero
  that's left to draw, and below zero it's left to pay. Each season's money is its own.
- At every moment, what the pool holds plus what the clubs have left to pay equals what they have
  left to draw, to the cent. The pool never holds less than nothing.
- A payment never changes the average, a share or a balance, and never stops a later claim, result,
  fare or correction. A club that turns out to have drawn too much has that left to pay.
- Closing, reopening or a change of balance never loses a payment, or alters its amount or its
  direction.
- A club that fails to turn up bears its opponent's wasted journey, and nobody else does. That
  journey is capped by the standard fare, like any trip.
- Wasted journeys stay out of the average. So do the matches that they were for.
- A season closes with its pool's balances. While it's closed, none of those change, and nor do its
  matches, results, fares or trips.
- A payment is never rewritten. One that's wrong is struck out, and recorded again.
- A payment that's struck out counts for nothing, and nothing ever alters or erases it.
- A statement's lines add up to its totals.
- A payout is never more than its club has left to draw, or than the pool holds. It's refused while
  any of that club's matches in the season is disputed or waiting for agreement.
- A deposit is part of what the pool holds. It can fund another club's payout, and then can't be
  drawn back until more is paid in.
- A payout doesn't wait for the other club to see a "played". If that was false, the club that drew
  on it has that left to pay.
- In an open season, any club may pay in up to $1,000,000 at a time, whatever its balance. In a
  closed one, money only goes the way that settles a club, up to what it has left.
- A club isn't removed while it has a payment that stands, in any season. A season isn't removed
  once it has any payment, even one that's struck out.
- In the figures beside the fares, a trip is counted at most once, and only under its own journey
  and season.
- Those figures never change a fare, what a trip counts at, or a balance.

### Who may do what
- A secretary claims only for their own club, and a club claims only once for a match.
- Two clubs are never newly listed twice on one day under divisions that count as the same.
- Nobody else can add, change or withdraw a club's claim, not even the treasurer, unless they've
  made themselves its secretary, which small associations need. So the treasurer can't reject a
  claim, and the standard fare is its only limit.
- Every claim keeps a history of who made, changed or withdrew it, on what day, and the amount
  before and after. Nothing ever alters or erases an entry.
- A club can only claim for a match that it had to travel to, and not before the day of the match.
- Only the treasurer sets fares, and only the treasurer keeps the clubs, their secretaries, the
  venues, the seasons, the fixtures and the payments. An admin can do all that the treasurer can.
- A secretary can only report on their own club's matches, and can't change a result once it's in.
- Each club in a match may dispute a secretary's result once, even after agreeing to it. No
  secretary can take away or replace a dispute, or reopen the treasurer's result.
- A season never closes on a newly reported "called off" or "they didn't turn up" that rests on one
  club's word alone. The other club has to agree, or the treasurer has to record the result.
- Agreeing is to the result that the secretary saw, and never carries over to another, even one that
  says the same.

### Who may see what
- Every job that's waiting for a club in an open season is on its secretaries' first screen, once,
  and no other club's job is.
- People join by invitation only. A member sees nothing of the association until they're made a
  club's secretary.
- Every secretary sees the fixtures, the fares, the pool, the payments and what each trip counts at.
- Only a club's own secretaries and the treasurer see its notes, and what it spent above the fare.
- Only they see a claim's history, so no other club learns from one what it spent above the fare.
- No other club learns that from a journey's average, from its mark, or from their being hidden. So
  the average is hidden from them once a trip reaches the fare, even exactly, or if there's no fare.
- Privacy comes first, so other clubs don't see every journey's average. They see its number of
  trips, and its average only if each of those cost less than the fare. They never see it marked.
- Only the treasurer sees people's email addresses.

## Other rules that a user would notice
- Amounts are in Jamaican dollars and cents, and dates go by Jamaica's clock.
- A new or edited match, every round of a league and a payment have to be dated in the years 2000 to
  2099. One that's already saved with another year stays and still counts. Such a match's date can be
  corrected, and has to be for any other edit of it to be saved.
- A fare or a trip is for one team, there and back, and is at most $1,000,000. Each direction has
  its own fare. A new season starts with the last one's fares.
- Changing a fare changes what every trip on that journey counts at, in that season alone.
- Beside each fare is the number of trips made on that journey in the season, open or closed, and
  the average that was spent on them. It's to the nearest cent, and half a cent goes up.
- Those are the trips that are claimed, and whose match was played or whose opponent failed to turn
  up, even if that's disputed or not yet agreed, or there's no fare. With none, there's no figure.
- A journey is marked if its average, as shown, is more than its fare.
- The home club only travels, and so only claims, if the match is at a neutral venue.
- A match counts once it has a result, even one that's disputed or not yet agreed. Its trip counts
  at nothing until it has been claimed and its journey has a fare.
- A match that's called off, as for rain or when neither club turns up, is left out altogether. A
  club that had already travelled bears that cost itself.
- A claim stays but counts at nothing if the match is then called off, or its club is marked absent.
- If one journey serves several matches, the club can claim up to the whole fare for each.
- A result can be recorded from the day of the match. One that the treasurer records can't be
  disputed, and only the treasurer can change or clear one. Doing either ends its disputes.
- "Played", a club's report of its own absence, the treasurer's results and those that were saved
  before clubs had to agree need no agreement.
- A result that needs agreement is on the other club's to-do list until that club agrees or disputes
  it, or the treasurer records or clears the result. The match shows whose answer it's waiting for,
  and then who agreed. The list of matches calls it "Not yet agreed", unless it's disputed.
- The first screen shows the newest season's pool. Above it are a secretary's jobs and the
  treasurer's loose ends for every open season, under that season's name, with the oldest season
  first. A closed season adds nothing. A season's own pool screen lists only that season's.
- Whoever reported a result can't agree to it, even if they've been moved to the other club. Nor can
  a club agree once it has disputed.
- The match shows each dispute with its club. One that was saved before disputes had clubs counts
  for the club that its author has now, and for neither if that club isn't in the match.
- A club may have several secretaries, and a person has at most one club. Claims stay with the club
  when its secretary changes.
- Inviting someone again, before they've accepted, replaces their name, their role and their club
  with those in the new invitation.
- A match that has a result or a claim keeps its clubs and its venue, and can't move to a future
  date or be removed. The treasurer can clear a result first.
- A claim's history is shown on the match, even once the claim is withdrawn. A claim that was saved
  before there were histories starts its own at its next change.
- A new note is an entry in the history, with the same amount before and after, and so is a
  colleague's saving the claim as it is, since that puts it in their name. Old notes aren't kept.
- A match on which a club has a history can't be removed, or lose that club. It can be called off.
- A club, a venue or a season can't be removed while it has matches, and no two of a kind share a
  name.
- Removing a club or a venue removes its fares from the open seasons, and leaves a club's
  secretaries waiting for another. Removing a season removes its fares.
- Doubles that an earlier release saved stay, and stop no claim, result or closing. Such a match
  can be edited if it keeps its day, its clubs and its division just as they are, or stops being a
  double. Such a club, venue or season can keep its name.
- A search of the matches or the fares finds a row by anything that the list writes in it, such as
  a match's name or its date. It lists every row that has all of those words, in any order.
- A league is drawn up for 2 to 30 clubs, on their own courts.
- A season can be closed once it has matches, all of them have results, none is disputed or waiting
  for agreement, and no trip is waiting for a fare. Unclaimed trips don't stop it, but the treasurer
  is warned.
- Payments may be in parts, and can't be dated in the future. Any earlier date from 2000 on will do,
  even one for a payout that's before its money came in.
- The $1,000,000 limit doesn't apply to a payout, or to a payment in once the season is closed.
- A payment is refused if its club's balance or payments have changed since they were shown. The
  treasurer can then send it again.
- In an open season, the payout form warns of every club's trips that are unclaimed or have no fare,
  since any of them may move the average. It warns of matches that have no result too, whose trips
  aren't yet known to need a fare. None of those stops the payout.
- It also says how many of the season's results are disputed, and how many are waiting for
  agreement. One that's both counts as disputed. Another club's is only a warning.
- A payment can be struck out, in an open season or a closed one, unless the pool would then hold
  less than nothing. It stays in the ledger, crossed out, with who struck it out and on what day.
- A struck-out payment keeps its direction, and its club's name even if that club is removed.
- A season can be reopened with payments. They all stand, and count against the new balances.
- The payments screen shows what the pool holds, the ledger, and each club that has a payment that
  stands or a balance other than zero. In an open season it says that the figures may still change.
- A statement lists its club's payments that stand under its balance, oldest first, and then what's
  left. A club that comes out even isn't said to pay or to draw.
- A statement leads with its club's balance until the club has a payment that stands. Then it leads
  with what's left to pay or to draw, or says that the club is settled.
- Once a season has a payment that stands, the pool screen says that its lists of who pays and who
  draws are before payments, and links to the payments screen.
- The buttons that record money say which way it goes: "Receive from club" and "Pay out to club".
- The pool's download ends with Paid in, Drawn, Left to pay and Left to draw. A club that has only
  payments gets a row there if any of them stands, but isn't in the pool screen's working.
- A Close or a Reopen is refused if the season has been closed or reopened since it was shown.
