// What can be done with a lot. Each function is part of one change, and acts for `tx.user_id`.
import error
import server/saved_state { Tx }
import ./access
import ./state { State }
import ./stock { Count, Lot }

// Returns a lot that the user holds and has in stock.
fn lot_in_stock(state: State, tx: Tx, id: Str) -> Lot {
  lot = access.own_lot(state, tx, id)
  if lot.status is not :held {
    fail error.conflict("The lot is {lot.status}.", code: "not_held")
  }

  lot
}

// Takes `piece` out of the lot and returns its new id. The rest keeps the lot's id.
fn cut_off(edit state: State, edit tx: Tx, id: Str, lot: Lot, piece: Lot) -> Text {
  piece_id = tx.new_id()
  state.lots.put(id, Lot { ..lot, count: lot.count - piece.count })
  state.lots.insert(piece_id, piece)
  piece_id
}

// Splits `count` oysters off as a new lot, and returns its id.
pub fn split(edit state: State, edit tx: Tx, id: Str, count: Count) -> Text {
  lot = lot_in_stock(state, tx, id)
  if count >= lot.count {
    fail error.conflict("A piece must be smaller than the lot's {lot.count}.", code: "too_many")
  }

  cut_off(edit state, edit tx, id, lot, Lot { ..lot, count })
}
