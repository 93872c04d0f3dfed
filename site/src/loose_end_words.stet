// A season's loose ends in words, for the treasurer's list and for the warning before a payout.
import ../../src/loose_ends { LooseEnds }

// The treasurer's list is in this order.
pub type LooseEnd = disputed | needs_agreement | needs_result | needs_fare | not_claimed

const warning_order: List<LooseEnd> = [
  :not_claimed, :needs_fare, :needs_result, :disputed, :needs_agreement,
]

pub fn LooseEnd.count_in(self, ends: LooseEnds) -> Size {
  match self {
    :disputed => ends.disputed
    :needs_agreement => ends.needs_agreement
    :needs_result => ends.needs_result
    :needs_fare => ends.needs_fare
    :not_claimed => ends.not_claimed
  }
}

pub fn LooseEnd.in_list(self, ends: LooseEnds) -> Text {
  count = @count_in(ends)
  match self {
    :disputed => "{count.with_noun("result is", "results are")} disputed"
    :needs_agreement => "{count.with_noun("result is", "results are")} waiting for a club to agree"
    :needs_result => "{count.with_noun("match has", "matches have")} no result"
    :needs_fare => "{count.with_noun("trip is", "trips are")} waiting for a fare"
    :not_claimed => "{count.with_noun("trip hasn't", "trips haven't")} been claimed"
  }
}

fn LooseEnd.in_warning(self, ends: LooseEnds) -> Text {
  count = @count_in(ends)
  match self {
    :needs_agreement => "{count.with_noun("result is", "results are")} waiting for agreement."
    :needs_fare => "{count.with_noun("trip has", "trips have")} no fare."
    :disputed | :needs_result | :not_claimed => "{@in_list(ends)}."
  }
}

// Any club's trip or result can move the average, and so the balance of the club that's drawing.
pub fn reasons_to_wait(ends: LooseEnds) -> List<Text> {
  // It's only silent if nothing is loose but the matches that are still to come.
  claim result.is_empty() == (ends == LooseEnds { upcoming: ends.upcoming })

  warning_order.filter(it => it.count_in(ends) > 0).map(it => it.in_warning(ends))
}
