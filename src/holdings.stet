// Counts the oysters that an account has under a closure.
import json { Json }
import ./state { State }
import ./stock { Closure, Harvest, Lot }

// `held` is what's in stock. A lot in transit is `outgoing` for its holder, and `incoming` for its
// recipient.
pub data Holding is Json { held: Int, outgoing: Int, incoming: Int, sold: Int, destroyed: Int }

pub const nothing = Holding { held: 0, outgoing: 0, incoming: 0, sold: 0, destroyed: 0 }

fn Holding.plus(self, other: Holding) -> Holding {
  Holding {
    held: @held + other.held,
    outgoing: @outgoing + other.outgoing,
    incoming: @incoming + other.incoming,
    sold: @sold + other.sold,
    destroyed: @destroyed + other.destroyed,
  }
}

// What one lot adds to an account's holding.
fn share_of(account: Str, lot: Lot) -> Holding {
  own: Int = if lot.holder == account { lot.count } else { 0 }
  incoming: Int = if lot.recipient == account { lot.count } else { 0 }
  match lot.status {
    :held => Holding { ..nothing, held: own }
    :in_transit => Holding { ..nothing, outgoing: own, incoming }
    :sold => Holding { ..nothing, sold: own }
    :destroyed => Holding { ..nothing, destroyed: own }
  }
}

// All that an account has, by tag. With this, its lots are read once for any number of closures.
pub fn by_tag(state: State, account: Text) -> Map<Harvest, Holding> {
  var found = Map<Harvest, Holding>()
  for row in state.lots.all_with_key(it => it.party, account) {
    lot = row.value()
    edit holding = found.get_or_insert(state.harvest_of(lot), nothing)
    holding = holding.plus(share_of(account, lot))
  }

  found
}

// The part of what `by_tag` found that a closure covers.
pub fn under(closure: Closure, own: Map<Harvest, Holding>) -> Holding {
  var total = nothing
  for tag, holding in own {
    if closure.covers(tag) { total = total.plus(holding) }
  }

  total
}
