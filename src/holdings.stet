// Counts the oysters that an account has under a closure.
part holding_terms

import json { Json }
import ./report
import ./state { State }
import ./stock { Closure, Harvest, is_party, Lot, Status }

// `held` is what's in stock. A lot in transit is `outgoing` for its holder, and `incoming` for its
// recipient.
pub data Holding is Json { held: Int, outgoing: Int, incoming: Int, sold: Int, destroyed: Int }

pub const nothing = Holding { held: 0, outgoing: 0, incoming: 0, sold: 0, destroyed: 0 }

fn Holding.plus(self, other: Holding) -> Holding {
  Holding {
    held: @held + other.held,
    outgoing: @outgoing + other.outgoing,
    incoming: @incoming + other.incoming,
    sold: @sold + other.sold,
    destroyed: @destroyed + other.destroyed,
  }
}

fn holders_share(lot: Lot) -> Holding {
  match lot.status {
    :held => Holding { ..nothing, held: lot.count }
    :in_transit => Holding { ..nothing, outgoing: lot.count }
    :sold => Holding { ..nothing, sold: lot.count }
    :destroyed => Holding { ..nothing, destroyed: lot.count }
  }
}

fn recipients_share(lot: Lot) -> Holding { Holding { ..nothing, incoming: lot.count } }

fn add<K: Key + Copy>(edit totals: Map<K, Holding>, key: K, share: Holding) {
  from key

  edit total = totals.get_or_insert(key, nothing)
  total = total.plus(share)
}

// All that an account has, by tag. With this, its lots are read once for any number of closures.
pub fn by_tag(state: State, account: Text) -> Map<Harvest, Holding> {
  claim every closure: Closure, place: Place {
    covered(closure, result, place)
      == shares_under(state, closure, state.lots.entries(), account, place)
  }

  var found = Map<Harvest, Holding>()
  spec var seen: [(Text, Lot)] = []
  for row in state.lots.all_with_key(it => it.party, account) {
    invariant is_walk_of_account(state, account, seen, _rest.rows_left())
    invariant every closure: Closure, place: Place {
      covered(closure, found, place) == shares_under(state, closure, seen, account, place)
    }

    (id, lot) = (row.key(), row.value())
    tag = state.harvest_of(lot)
    if lot.holder == account { add(edit found, tag, holders_share(lot)) }
    if lot.recipient == account { add(edit found, tag, recipients_share(lot)) }
    spec seen = seen + [(id, lot)]
  }

  spec rows = state.lots.entries().filter(((_, lot)) => is_party(account, lot))
  prove rows.all_distinct(row => row.0)
  prove every row in rows { seen.has(row) }
  proof report.same_rows_in_any_order(seen, rows)
  found
}

// The part of what `by_tag` found that a closure covers.
pub fn under(closure: Closure, own: Map<Harvest, Holding>) -> Holding {
  claim every place: Place { result.at(place) == covered(closure, own, place) }

  var total = nothing
  for tag, holding in own {
    if closure.covers(tag) { total = total.plus(holding) }
  }

  total
}

// What each account has under a closure. It reads no other lots.
pub fn by_account(state: State, closure: Closure) -> Map<Text, Holding> {
  claim every account: Text {
    is_holding_of(state, closure, account, result.get(account) else nothing)
  }

  claim every _, holding in result { has_oysters(holding) }
  claim every place: Place {
    all_parts(result, place) == state.recalled_by(closure)
      .sum(id => { report.oysters(state.lots.entries(), id, status_in(place)) })
  }

  var found = Map<Text, Holding>()
  ids = state.recalled_by(closure)
  for done, harvest_id in ids {
    invariant every _, holding in found { has_oysters(holding) }
    invariant every account: Text, place: Place {
      own_part(found, account, place) == state.lots.entries().sum(((_, lot)) => {
        if ids[..done].has(lot.harvest) { share(lot, account, place) } else { 0 }
      })
    }

    invariant every place: Place {
      all_parts(found, place)
        == ids[..done].sum(id => report.oysters(state.lots.entries(), id, status_in(place)))
    }

    add_harvest(edit found, state, harvest_id)
  }

  found
}

fn add_harvest(edit found: Map<Text, Holding>, state: State, harvest_id: Text) {
  proved require every _, holding in found { has_oysters(holding) }
  claim every _, holding in found { has_oysters(holding) }
  claim every account: Text, place: Place {
    own_part(found, account, place)
      == own_part(old found, account, place) + state.lots.entries().sum(((_, lot)) => {
        if lot.harvest == harvest_id { share(lot, account, place) } else { 0 }
      })
  }

  claim every place: Place {
    all_parts(found, place)
      == all_parts(old found, place)
        + report.oysters(state.lots.entries(), harvest_id, status_in(place))
  }

  spec var seen: [(Text, Lot)] = []
  for row in state.lots.all_with_key(it => it.harvest, harvest_id) {
    invariant report.is_walk_of_harvest(state, harvest_id, seen, _rest.rows_left())
    invariant every _, holding in found { has_oysters(holding) }
    invariant every account: Text, place: Place {
      own_part(found, account, place)
        == own_part(old found, account, place) + seen.sum(((_, lot)) => share(lot, account, place))
    }

    invariant every place: Place {
      all_parts(found, place)
        == all_parts(old found, place) + report.oysters(seen, harvest_id, status_in(place))
    }

    (id, lot) = (row.key(), row.value())
    add_lot(edit found, lot)
    spec seen = seen + [(id, lot)]
  }

  spec rows = state.lots.entries().filter(((_, lot)) => lot.harvest == harvest_id)
  prove rows.all_distinct(row => row.0)
  prove every row in rows { seen.has(row) }
  proof report.same_rows_in_any_order(seen, rows)
}

fn add_lot(edit found: Map<Text, Holding>, lot: Lot) {
  proved require every _, holding in found { has_oysters(holding) }
  claim every _, holding in found { has_oysters(holding) }
  claim every account: Text, place: Place {
    own_part(found, account, place)
      == own_part(old found, account, place) + share(lot, account, place)
  }

  claim every place: Place {
    all_parts(found, place)
      == all_parts(old found, place) + if lot.status == status_in(place) { lot.count } else { 0 }
  }

  add(edit found, lot.holder, holders_share(lot))
  if lot.recipient is some(recipient) { add(edit found, recipient, recipients_share(lot)) }
}
