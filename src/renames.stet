// Notices when --adjust would bill a client's months again because their id has changed.
//
// A new id looks like a client who was left out of every saved month, and so owes for all of them.
import time { YearMonth }
import ./difference { Differences }
import ./roster { Client }
import ./saved_record { Records }

// An id is recorded for a month by the month's own record, or by a saved correction to it.
spec fn is_recorded(records: Records, id: Str, month: YearMonth) -> Bool {
  opaque
  any saved_in, saved in records {
    saved.clients.get(id) is some(client)
      and (saved_in == month or client.corrections.any(each => each.month == month))
  }
}

spec fn keeps_its_ids(records: Records, clients: [Client], month: YearMonth) -> Bool {
  opaque
  every id: Text {
    if is_recorded(records, id, month) { clients.any(client => client.id == id) }
  }
}

// Once one of a month's ids has gone from the agreements, it's corrected only for those it has.
pub spec fn bills_no_new_id(records: Records, clients: [Client], corrections: Differences) -> Bool {
  opaque
  every id, own in corrections.by_client {
    every each in own {
      is_recorded(records, id, each.month) or keeps_its_ids(records, clients, each.month)
    }
  }
}

spec fn adds_no_new_id(
  records: Records,
  clients: [Client],
  corrections: Differences,
  month: YearMonth,
) -> Bool {
  opaque
  keeps_its_ids(records, clients, month) or every id, own in corrections.by_client {
    if own.any(each => each.month == month) { is_recorded(records, id, month) }
  }
}

fn recorded_ids(records: Records, month: YearMonth) -> Set<Text> {
  claim every id: Text { result.has(id) == is_recorded(records, id, month) }

  var ids = Set<Text>()
  for saved_in, saved in records {
    for id, client in saved.clients {
      if saved_in == month or client.corrections.any(each => each.month == month) { ids.add(id) }
    }
  }

  ids
}

fn ids_gone(recorded: Set<Text>, clients: [Client]) -> List<Text> {
  claim result.is_empty() == every id in recorded { clients.any(client => client.id == id) }

  agreed = Set.of(clients.map(client => "{client.id}"))
  recorded.keys().filter(id => not agreed.has(id))
}

fn ids_added(recorded: Set<Text>, corrections: Differences, month: YearMonth) -> List<Text> {
  claim result.is_empty() == every id, own in corrections.by_client {
    if own.any(each => each.month == month) { recorded.has(id) }
  }

  corrections.by_client.keys().filter(id => {
    not recorded.has(id) and corrections.by_client[id].any(each => each.month == month)
  })
}

// The ids that have gone from the agreements, and those that would be billed for the same months.
pub data Rename { old_ids: Set<Text>, new_ids: Set<Text> }

pub fn suspected(records: Records, clients: [Client], corrections: Differences) -> Rename? {
  claim (result is none) == bills_no_new_id(records, clients, corrections)

  months =
    Set.of(corrections.by_client.values().flat_map(own => own.map(each => each.month))).keys()
  prove every _, own in corrections.by_client {
    every each in own { months.has(each.month) }
  }

  var old_ids = Set<Text>(), new_ids = Set<Text>()
  for at, month in months {
    invariant old_ids.is_empty()
      == every done in months[..at] { adds_no_new_id(records, clients, corrections, done) }

    recorded = recorded_ids(records, month)
    (gone, added) = (ids_gone(recorded, clients), ids_added(recorded, corrections, month))
    prove gone.is_empty() == keeps_its_ids(records, clients, month)
    prove (gone.is_empty() or added.is_empty())
      == adds_no_new_id(records, clients, corrections, month)
    if gone.is_empty() or added.is_empty() { continue }
    old_ids.extend(gone)
    new_ids.extend(added)
  }

  if old_ids.is_empty() { none } else { Rename { old_ids, new_ids } }
}
