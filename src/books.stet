// What each club owes or is owed once a season has been closed.
import time
import ../share/money { Jmd }

// The club draws `balance` from the pool, or pays it in if it's below zero.
pub data Due { club_id: Text, balance: Jmd }

pub data Books { closed_on: time.Date, dues: List<Due> }
  where dues.sum(due => due.balance.units) == 0
