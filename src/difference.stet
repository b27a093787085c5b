// How a client's month now differs from what it was billed as.
import time { YearMonth }
import ./hours
import ./money { Money }
import ./roster { Client }

// What a client was told for a month, with times in minutes. It's all 0 if they weren't billed.
pub data Outcome { total: Money, logged: Size, remaining: Size }

pub const nothing = Outcome { total: 0, logged: 0, remaining: 0 }

pub fn Outcome.describe(self) -> Text {
  "{money.show(@total)} ({hours.show(@logged)} logged, {hours.show(@remaining)} carried)"
}

// `amount` is what the client still owes for the month. It's negative for a credit, and 0 if only
// the hours differ. `revision` is higher than that of any saved correction to the month. It tells
// which was saved last, since months can be billed and replaced in any order.
pub type Difference {
  pub readonly month: YearMonth,
  pub readonly then: Outcome,
  pub readonly now: Outcome,
  pub readonly amount: Money,
  pub readonly revision: Size,
}
  claim @then.total.units + @amount.units == @now.total.units

pub fn Difference.new(
  month: YearMonth,
  then: Outcome,
  now: Outcome,
  revision: Size = 1,
) -> Difference {
  amount = now.total.checked_sub(then.total) else fail money.TooLarge {}
  Difference { month, then, now, amount, revision }
}

// Each client's differences, by their id, and oldest first.
pub data Differences { by_client: Map<Text, List<Difference>> = Map() }

pub fn Differences.of(self, client: Client) -> List<Difference> {
  @by_client.get(client.id) else []
}

pub fn Differences.earlier_than(self, month: YearMonth) -> Differences {
  claim every id: Text {
    result.by_client.get(id)
      == @by_client.get(id).map(own => own.filter(each => each.month < month))
  }

  var by_client = Map<Text, List<Difference>>()
  for id, own in @by_client { by_client[id] = own.filter(each => each.month < month) }
  Differences { by_client }
}
