// What can be done with a lot. Each function is part of one change, and acts for `tx.user_id`.
import error
import server/saved_state { Tx }
import ./access
import ./state { State }
import ./stock { Count, Lot, Status }

// Returns a lot that the user holds and has in stock.
fn lot_in_stock(state: State, tx: Tx, id: Str) -> Lot {
  lot = access.own_lot(state, tx, id)
  if lot.status is not :held {
    fail error.conflict("The lot is {lot.status}.", code: "not_held")
  }

  lot
}

fn refuse_if_recalled(state: State, lot: Lot) {
  if state.is_recalled(state.harvest_of(lot)) {
    fail error.conflict("The lot is recalled, so it can't be forwarded or sold.", code: "recalled")
  }
}

// Takes `piece` out of the lot and returns its new id. The rest keeps the lot's id.
fn cut_off(edit state: State, edit tx: Tx, id: Str, lot: Lot, piece: Lot) -> Text {
  piece_id = tx.new_id()
  state.lots.put(id, Lot { ..lot, count: lot.count - piece.count })
  state.lots.insert(piece_id, piece)
  piece_id
}

// Splits `count` oysters off as a new lot, and returns its id.
pub fn split(edit state: State, edit tx: Tx, id: Str, count: Count) -> Text {
  lot = lot_in_stock(state, tx, id)
  if count >= lot.count {
    fail error.conflict("A piece must be smaller than the lot's {lot.count}.", code: "too_many")
  }

  cut_off(edit state, edit tx, id, lot, Lot { ..lot, count })
}

// The sender stays the lot's holder until the dealer confirms that it has arrived.
pub fn forward(edit state: State, edit tx: Tx, id: Str, dealer: Str) {
  lot = lot_in_stock(state, tx, id)
  refuse_if_recalled(state, lot)
  if dealer == tx.user_id or state.accounts.get(dealer)?.trade != :dealer {
    fail error.bad_request("A lot can only go to another dealer.", code: "bad_recipient")
  }

  state.lots.put(id, Lot { ..lot, status: :in_transit, recipient: dealer })
}

// The recipient says how many arrived, so that nobody signs for oysters that they don't have.
pub fn receive(edit state: State, edit tx: Tx, id: Str, count: Count) {
  lot = access.incoming_lot(state, tx, id)
  if count != lot.count {
    fail error.conflict("The lot was sent with {lot.count} oysters.", code: "wrong_count")
  }

  state.lots.put(id, Lot { ..lot, holder: tx.user_id, status: :held, recipient: none })
}

// Ends a shipment that was refused, lost or sent by mistake.
pub fn take_back(edit state: State, edit tx: Tx, id: Str) {
  lot = access.own_lot(state, tx, id)
  if lot.status is not :in_transit {
    fail error.conflict("The lot is {lot.status}.", code: "not_in_transit")
  }

  state.lots.put(id, Lot { ..lot, status: :held, recipient: none })
}

// Returns the id of the lot that has the sold oysters.
pub fn sell(edit state: State, edit tx: Tx, id: Str, count: Count) -> Text {
  lot = lot_in_stock(state, tx, id)
  refuse_if_recalled(state, lot)
  dispose(edit state, edit tx, id, lot, count, :sold)
}

// Returns the id of the lot that has the destroyed oysters.
pub fn destroy(edit state: State, edit tx: Tx, id: Str, count: Count) -> Text {
  lot = lot_in_stock(state, tx, id)
  dispose(edit state, edit tx, id, lot, count, :destroyed)
}

// If it's only part of the lot that goes, that part becomes a lot of its own.
fn dispose(
  edit state: State,
  edit tx: Tx,
  id: Str,
  lot: Lot,
  count: Count,
  status: Status,
) -> Text {
  if count > lot.count {
    fail error.conflict("The lot has only {lot.count} oysters.", code: "too_many")
  }

  gone = Lot { ..lot, count, status }
  if count < lot.count { return cut_off(edit state, edit tx, id, lot, gone) }
  state.lots.put(id, gone)
  id
}
