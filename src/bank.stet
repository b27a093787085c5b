// A client's included hours through one month: what's brought in, used, lost and carried over.
import time { YearMonth }
import ./hours { Minutes }

// The minutes that one month included, and what has become of them in the current month. They can
// be used in the month that earned them, and for `lifetime` more months.
pub data Lot {
  earned: YearMonth,
  lifetime: Size,
  opening: Size,
  used: Size = 0,
  expired: Size = 0,
  over_limit: Size = 0,
} where used + expired + over_limit <= opening

pub fn Lot.left(self) -> Size {
  // No minute goes missing.
  claim @used + @expired + @over_limit + result == @opening

  @opening - @used - @expired - @over_limit
}

// How many months after `month` the lot can still be used. It's negative once the lot has expired.
pub fn Lot.months_to_go(self, month: YearMonth) -> Int { @lifetime - @earned.months_until(month) }

// The part of some work that one month's hours covered.
pub data Draw { earned: YearMonth, minutes: Size }

pub spec fn minutes_from(draws: [Draw], earned: YearMonth) -> Int {
  draws.sum(draw => if draw.earned == earned { draw.minutes } else { 0 })
}

pub spec fn is_oldest_first(lots: [Lot]) -> Bool {
  every j in 0..lots.size {
    every i in 0..j { lots[i].earned.months_until(lots[j].earned) > 0 }
  }
}

// The hours that work can use during a month.
pub type Bank { pub readonly month: YearMonth, pub readonly lots: List<Lot> }
  claim is_oldest_first(@lots)
  // It never holds hours that have expired, or a later month's.
  claim every lot in @lots { 0 <= lot.earned.months_until(@month) <= lot.lifetime }
  claim every lot in @lots { lot.expired == 0 and lot.over_limit == 0 }

// The hours at the end of a month. What's left of them is carried into the next.
pub type Closing { pub readonly month: YearMonth, pub readonly lots: List<Lot> }
  claim is_oldest_first(@lots)
  claim every lot in @lots { lot.earned.months_until(@month) >= 0 }
  claim every lot in @lots {
    if lot.left() > 0 { lot.earned.months_until(@month) < lot.lifetime }
  }

// Each minute that's carried keeps the month that earned it, and so its expiry.
pub spec fn brought_forward(previous: Closing?) -> [Lot] {
  closing = previous else return []
  closing.lots
    .filter(lot => lot.left() > 0)
    .map(lot => Lot { earned: lot.earned, lifetime: lot.lifetime, opening: lot.left() })
}

// Starts a month with what the previous one left, and its own included minutes.
pub fn Bank.open(month: YearMonth, previous: Closing?, included: Size, lifetime: Size) -> Bank {
  require if previous is some(closing) { closing.month.months_until(month) == 1 } else { true }
  claim result.month == month
  claim result.lots == carried(previous) + [Lot { earned: month, lifetime, opening: included }]

  var lots = carried(previous)
  lots.push(Lot { earned: month, lifetime, opening: included })
  Bank { month, lots }
}

pub fn carried(previous: Closing?) -> List<Lot> {
  claim result.sum(lot => lot.opening)
    == if previous is some(closing) { closing.lots.sum(lot => lot.left()) } else { 0 }
  claim result == brought_forward(previous)
  claim every lot in result { lot.left() == lot.opening }
  claim is_oldest_first(result)
  claim every lot in result {
    previous is some(closing) and any source in closing.lots {
      source.earned == lot.earned
        and source.lifetime == lot.lifetime
        and 0 < source.left() == lot.opening
    }
  }

  closing = previous else return []
  var lots = List<Lot>()
  for at, lot in closing.lots {
    invariant lots.sum(kept => kept.opening) == closing.lots[..at].sum(each => each.left())
    invariant lots == closing.lots[..at]
      .filter(each => each.left() > 0)
      .map(each => Lot { earned: each.earned, lifetime: each.lifetime, opening: each.left() })

    if lot.left() > 0 {
      lots.push(Lot { earned: lot.earned, lifetime: lot.lifetime, opening: lot.left() })
    }
  }

  lots
}

// Covers as much of some work as it can, and says which months' hours it used.
pub fn Bank.cover(edit self, minutes: Size) -> List<Draw> {
  spec before = old @lots
  spec covered = result.sum(draw => draw.minutes)
  claim covered == min(minutes, before.sum(lot => lot.left()))
  claim @lots.sum(lot => lot.used) == before.sum(lot => lot.used) + covered
  claim @lots.sum(lot => lot.left()) == before.sum(lot => lot.left()) - covered

  // A draw names the lot that it came from.
  claim every i in 0..@lots.size {
    @lots[i].used == before[i].used + minutes_from(result, before[i].earned)
  }

  claim every draw in result {
    draw.minutes > 0 and any i in 0..@lots.size {
      before[i].earned == draw.earned and @lots[i].used > before[i].used
    }
  }

  // A lot is used only once all the older ones are empty.
  claim every j in 0..@lots.size {
    if @lots[j].used > before[j].used {
      every i in 0..j { @lots[i].left() == 0 }
    }
  }

  claim @month == old @month and @lots.size == before.size
  claim every i in 0..@lots.size {
    @lots[i].used >= before[i].used and @lots[i] == Lot { ..before[i], used: @lots[i].used }
  }

  var draws = List<Draw>(), wanted = minutes
  for i in 0..@lots.size {
    invariant draws.sum(draw => draw.minutes) + wanted == minutes
    invariant @lots.sum(lot => lot.left()) == before.sum(lot => lot.left()) - (minutes - wanted)
    invariant if wanted > 0 {
      every k in 0..i { @lots[k].left() == 0 }
    }

    invariant every j in 0..@lots.size {
      if @lots[j].used > before[j].used {
        j < i and every k in 0..j { @lots[k].left() == 0 }
      }
    }

    invariant every k in 0..@lots.size {
      @lots[k].used == before[k].used + minutes_from(draws, before[k].earned)
    }

    invariant every draw in draws {
      draw.minutes > 0 and any k in 0..i {
        before[k].earned == draw.earned and @lots[k].used > before[k].used
      }
    }

    taken = min(wanted, @lots[i].left())
    if taken > 0 {
      @lots[i].used += taken
      wanted -= taken
      draws.push(Draw { earned: @lots[i].earned, minutes: taken })
    }
  }

  draws
}

// Ends the month. Hours expire first, and then the oldest of the rest are dropped down to the
// limit. In an agreement's last month they all expire.
pub fn Bank.close(take self, limit: Minutes?, is_last_month: Bool) -> Closing {
  spec before = (old self).lots
  claim result.month == (old self).month and result.lots.size == before.size
  claim every i, lot in result.lots {
    before[i] == Lot { ..lot, expired: 0, over_limit: 0 }
      and lot.expired
        == if is_last_month or lot.months_to_go(result.month) == 0 { before[i].left() } else { 0 }
  }

  // No more than the limit is carried over, and no hour is dropped that would fit under it.
  spec kept = result.lots.sum(lot => lot.left())
  claim if limit is some(most) { kept <= most }
  claim if result.lots.any(lot => lot.over_limit > 0) { limit is some(most) and kept == most }
  claim drops_the_oldest(result.lots)

  Bank { month, lots } = take self
  var closed = lots
  for edit lot in closed {
    if is_last_month or lot.months_to_go(month) == 0 { lot.expired = lot.left() }
  }

  if limit is some(most) { drop_oldest(edit closed, most) }
  Closing { month, lots: closed }
}

// A lot loses hours to the limit only once nothing is left of the older ones.
pub spec fn drops_the_oldest(lots: [Lot]) -> Bool {
  every j in 0..lots.size {
    if lots[j].over_limit > 0 {
      every i in 0..j { lots[i].left() == 0 }
    }
  }
}

fn drop_oldest(edit lots: List<Lot>, limit: Minutes) {
  proved require every lot in lots { lot.over_limit == 0 }
  claim drops_the_oldest(lots)
  claim lots.sum(lot => lot.left()) <= limit
  claim lots == old lots or lots.sum(lot => lot.left()) == limit
  claim lots.size == (old lots).size
  claim every i, lot in lots {
    lot.left() <= (old lots)[i].left()
      and lot == Lot { ..(old lots)[i], over_limit: lot.over_limit }
  }

  var room: Size = limit
  for i in reverse 0..lots.size {
    invariant lots[i..].sum(lot => lot.left()) + room == limit
    invariant lots == old lots or room == 0

    kept = min(room, lots[i].left())
    lots[i].over_limit += lots[i].left() - kept
    room -= kept
  }
}
