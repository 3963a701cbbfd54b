// The terms that the claims about notices and progress use.
part of holdings

pub type Place = held | outgoing | incoming | sold | destroyed

pub spec fn Holding.at(self, place: Place) -> Int {
  match place {
    :held => @held
    :outgoing => @outgoing
    :incoming => @incoming
    :sold => @sold
    :destroyed => @destroyed
  }
}

// How many of a lot's oysters this account has in this place.
spec fn share(lot: Lot, account: Text, place: Place) -> Int {
  is_theirs = match place {
    :held => lot.holder == account and lot.status is :held
    :outgoing => lot.holder == account and lot.status is :in_transit
    :incoming => lot.recipient == account
    :sold => lot.holder == account and lot.status is :sold
    :destroyed => lot.holder == account and lot.status is :destroyed
  }

  if is_theirs { lot.count } else { 0 }
}

pub spec fn is_under(state: State, closure: Closure, lot: Lot) -> Bool {
  state.harvests.row(lot.harvest) is some(tag) and closure.covers(tag)
}

spec fn shares_under(
  state: State,
  closure: Closure,
  rows: [(Text, Lot)],
  account: Text,
  place: Place,
) -> Int {
  rows.sum(((_, lot)) => if is_under(state, closure, lot) { share(lot, account, place) } else { 0 })
}

// It has all that this account has under the closure, each in its place, and nothing else.
pub spec fn is_holding_of(state: State, closure: Closure, account: Text, holding: Holding) -> Bool {
  every place: Place {
    holding.at(place) == shares_under(state, closure, state.lots.entries(), account, place)
  }
}

spec fn covered(closure: Closure, own: Map<Harvest, Holding>, place: Place) -> Int {
  own.entry_list().sum(entry => if closure.covers(entry.key) { entry.value.at(place) } else { 0 })
}

// Partway through a loop over the account's lots, each of them is either in `seen`, once, or in
// `left`, and those have no others.
spec fn is_walk_of_account(
  state: State,
  account: Text,
  seen: [(Text, Lot)],
  left: SpecMap<Text, Lot>,
) -> Bool {
  seen.all_distinct(row => row.0)
    and (every (id, lot) in seen {
      state.lots.row(id) == lot and is_party(account, lot) and not left.has(id)
    })
    and (every id: Text {
      if left.get(id) is some(lot) { state.lots.row(id) == lot and is_party(account, lot) }
    })
    and every id: Text {
      if state.lots.row(id) is some(lot) and is_party(account, lot) {
        left.has(id) or seen.has((id, lot))
      }
    }
}

// It has some oysters, and no count is negative.
pub spec fn has_oysters(holding: Holding) -> Bool {
  Holding { held, outgoing, incoming, sold, destroyed } = holding
  held >= 0
    and outgoing >= 0
    and incoming >= 0
    and sold >= 0
    and destroyed >= 0
    and holding != nothing
}

pub spec fn status_in(place: Place) -> Status {
  match place {
    :held => :held
    :outgoing | :incoming => :in_transit
    :sold => :sold
    :destroyed => :destroyed
  }
}

spec fn own_part(found: Map<Text, Holding>, account: Text, place: Place) -> Int {
  found.get(account)?.at(place) else 0
}

pub spec fn all_parts(found: Map<Text, Holding>, place: Place) -> Int {
  found.entry_list().sum(entry => entry.value.at(place))
}

// It has at least this lot's oysters, in their place.
pub spec fn includes(holding: Holding, lot: Lot) -> Bool {
  lot.count <= match lot.status {
    :held => holding.held
    :in_transit => holding.outgoing
    :sold => holding.sold
    :destroyed => holding.destroyed
  }
}

pub proof fn holder_has_lot(state: State, closure: Closure, id: Text) {
  claim every holding: Holding {
    if state.lots.row(id) is some(lot)
        and is_under(state, closure, lot)
        and is_holding_of(state, closure, lot.holder, holding) {
      includes(holding, lot)
    }
  }

  // No share is negative, so the sum is at least this lot's.
  lot = state.lots.row(id) else return
  prove every place: Place {
    if is_under(state, closure, lot) {
      shares_under(state, closure, state.lots.entries(), lot.holder, place)
        >= share(lot, lot.holder, place)
    }
  }
}

// An account's counts come from lots. So if none of those is in stock or in transit, it's the
// holder of one that's gone, and counts nothing as held or outgoing.
pub proof fn counts_are_of_lots(state: State, closure: Closure, account: Text, holding: Holding) {
  require is_holding_of(state, closure, account, holding), has_oysters(holding)
  claim any id: Text {
    state.lots.row(id) is some(lot)
      and is_under(state, closure, lot)
      and (lot.status is :held | :in_transit
        or (lot.holder == account and holding.held == 0 and holding.outgoing == 0))
  }
}
