// That adding up club by club gives the same totals, by induction on the clubs.
part of books

proof fn lefts_add_up(dues: [Due], payments: [Payment], ids: [Text]) {
  require ids.all_distinct(id => id)
  claim ids.sum(id => cents_left(dues, payments, id))
    == dues.sum(it => if ids.has(it.club_id) { it.balance.units } else { 0 })
      + payments.sum(it => if ids.has(it.club_id) { cents_brought_in(it) } else { 0 })

  if ids.size > 0 { lefts_add_up(dues, payments, ids[1..]) }
}
