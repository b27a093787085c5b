// The format of billed.json, which records what a month's run billed and corrected.
//
// No run changes another month's folder. So a correction is saved in the record of the month that
// billed it, and not in that of the month that it corrects.
import json { Json }
import time { YearMonth }
import ./billing { Batch, Bill }
import ./difference { Outcome, nothing }
import ./money { Money }

pub const file_name = "billed.json"

// A difference that has been billed. The hours are the corrected month's, as they stood then.
pub data Correction {
  month: YearMonth,
  amount: Money,
  logged: Size,
  remaining: Size,
  revision: Size,
  has_statement: Bool,
}

// A client's part of a record. The total and the hours are the month's own, without the corrections
// that it bills for other months.
pub data Billed {
  total: Money,
  logged: Size,
  remaining: Size,
  has_statement: Bool = true,
  corrections: List<Correction> = [],
}

pub Billed is Json { omits_defaults = true }

// The record doesn't say whether an invoice was written, so this restates `Invoice.is_sent` from
// its amounts. The two have to agree, or --replace would misjudge which files are the user's.
pub fn Billed.has_invoice(self) -> Bool {
  @total != 0 or @corrections.any(each => each.amount != 0)
}

// What's saved in each month's folder, by client id.
pub data Record { clients: Map<Text, Billed> }

pub Record is Json { is_saved = true }

pub type Records = Map<YearMonth, Record>

fn billed(bill: Bill) -> Billed {
  // A month's own charges are saved apart from its corrections, each under the month it corrects.
  claim result.total == bill.own_total
  claim result.corrections.map(each => (each.month, each.amount))
    == bill.corrections.map(each => (each.month, each.amount))

  Billed {
    total: bill.own_total,
    logged: bill.statement?.logged() else 0,
    remaining: bill.statement?.remaining() else 0,
    has_statement: bill.statement is not none,
    corrections: bill.corrections.map(each => Correction {
      month: each.month,
      amount: each.amount,
      logged: each.now.logged,
      remaining: each.now.remaining,
      revision: each.revision,
      has_statement: bill.revised.any(statement => statement.month == each.month),
    }),
  }
}

pub fn of(batch: Batch) -> Record {
  Record { clients: Map.of(batch.bills, bill => ("{bill.client.id}", billed(bill))) }
}

// What a client was told of the month itself.
pub fn Record.own(self, id: Str) -> Outcome {
  saved = @clients.get(id) else return nothing
  Outcome { total: saved.total, logged: saved.logged, remaining: saved.remaining }
}

pub fn Record.corrections_of(self, id: Str) -> List<Correction> {
  @clients.get(id)?.corrections else []
}

pub fn with_amounts(own: Outcome, corrections: [Correction]) -> Outcome {
  Outcome { ..own, total: money.total([own.total] + corrections.map(each => each.amount)) }
}

// The total of a client's invoice, corrections included, with the month's own hours.
pub fn Record.whole_invoice(self, id: Str) -> Outcome {
  with_amounts(@own(id), @corrections_of(id))
}

pub spec fn is_uncorrected(records: Records, month: YearMonth) -> Bool {
  opaque
  every _, saved in records {
    every _, client in saved.clients {
      every each in client.corrections { each.month != month }
    }
  }
}

// The saved months that hold a correction to this one, for any client.
pub fn correctors(records: Records, month: YearMonth) -> List<YearMonth> {
  claim result.is_empty() == is_uncorrected(records, month)

  records.keys().filter(saved_in => {
    records[saved_in].clients.any((_, saved) => saved.corrections.any(each => each.month == month))
  })
}
