// What can be done with a lot. Each function is part of one change, and acts for `tx.user_id`.
//
// `State.rules` would be kept by code that refused everything, or that sold another amount than it
// was asked to. So each function claims just when it succeeds, and what it then saves.
import error
import time { Date }
import server/saved_state { Tx }
import ./access
import ./state { official_role, State }
import ./stock { Action, Count, Harvest, Lot, Status, Step }
import ./supply

spec fn has_in_stock(user: Text, lot: Lot) -> Bool { lot.holder == user and lot.status is :held }

// Whether `count` oysters of `was`, the lot `id`, are now the lot `part_id` with this status, and
// any others are where they were.
spec fn has_part(
  state: State,
  id: Text,
  was: Lot,
  part_id: Text,
  count: Int,
  status: Status,
) -> Bool {
  state.lots.row(part_id) is some(part)
    and (part.harvest, part.holder, part.status) == (was.harvest, was.holder, status)
    and part.count == count
    and if count == was.count {
      part_id == id
    } else {
      part_id != id and state.lots.row(id) is some(rest) and was.is_cut_into(part, rest)
    }
}

// No lot has changed but `id` and `part_id`, which is new if it's another.
spec fn changes_only(before: State, after: State, id: Text, part_id: Text) -> Bool {
  (part_id == id or before.lots.row(part_id) is none) and every other: Text {
    other == id or other == part_id or after.lots.row(other) == before.lots.row(other)
  }
}

// Returns a lot that the user holds and has in stock.
fn lot_in_stock(state: State, tx: Tx, id: Str) -> Lot {
  lot = access.own_lot(state, tx, id)
  if lot.status is not :held {
    fail error.conflict("The lot is {lot.status}.", code: "not_held")
  }

  lot
}

fn refuse_if_recalled(state: State, lot: Lot) {
  if state.is_recalled(lot) {
    fail error.conflict("The lot is recalled, so it can't be forwarded or sold.", code: "recalled")
  }
}

// Adds a step to the trail, given the lot as that step left it.
fn record(
  edit state: State,
  edit tx: Tx,
  action: Action,
  id: Str,
  lot: Lot,
  cut_from: Text? = none,
) {
  Lot { harvest, count, recipient, .. } = lot
  to = if action is :forwarded | :returned { recipient } else { none }
  step = Step { at: tx.now, account: tx.user_id, action, lot: id, count, cut_from, to }
  state.trail.insert((harvest, tx.new_id()), step)
}

fn change(edit state: State, edit tx: Tx, action: Action, id: Str, changed: Lot) {
  state.lots.put(id, changed)
  record(edit state, edit tx, action, id, changed)
}

fn add_lot(edit state: State, id: Str, lot: Lot) {
  claim every harvest: Text {
    state.oysters_of(harvest)
      == (old state).oysters_of(harvest) + if harvest == lot.harvest { lot.count } else { 0 }
  }

  state.lots.insert(id, lot)
}

// Takes `piece` out of a larger lot and returns its new id. The rest keeps the lot's id.
fn cut_off(edit state: State, edit tx: Tx, action: Action, id: Str, lot: Lot, piece: Lot) -> Text {
  proved require state.lots.row(id) == lot and piece.harvest == lot.harvest
  claim every harvest: Text { state.oysters_of(harvest) == (old state).oysters_of(harvest) }

  piece_id = tx.new_id()
  state.lots.put(id, Lot { ..lot, count: lot.count - piece.count })
  prove every harvest: Text {
    state.oysters_of(harvest)
      == (old state).oysters_of(harvest) - if harvest == lot.harvest { piece.count } else { 0 }
  }

  add_lot(edit state, piece_id, piece)
  record(edit state, edit tx, action, piece_id, piece, cut_from: id)
  piece_id
}

// The whole harvest starts as one lot, which its grower holds. Returns that lot's id.
pub fn tag(edit state: State, edit tx: Tx, area: Str, date: Date, count: Count) -> Text {
  claim succeeds
    == ((old state).accounts.row(tx.user_id)?.trade == :grower
      and (old state).areas.row(area) is not none
      and stock.has_come(date, tx.now)
      and stock.is_recent(date, tx.now))

  claim if succeeds {
    state.lots.row(result) is some(lot)
      and lot == Lot { harvest: lot.harvest, count, holder: tx.user_id }
      and state.harvests.row(lot.harvest) == Harvest { grower: tx.user_id, area, date, count }
  }

  claim if succeeds { changes_only(old state, state, result, result) }

  access.permit_tagging(state, tx.user_id)
  if not state.areas.has(area) {
    fail error.bad_request("No area has that code.", code: "unknown_area")
  }

  if not stock.has_come(date, tx.now) {
    fail error.bad_request("A harvest's date can't be in the future.", code: "future_date")
  }

  if not stock.is_recent(date, tx.now) {
    fail error.bad_request(
      "A harvest's date can't be more than {stock.max_tag_age_days} days ago.",
      code: "old_date",
    )
  }

  (harvest_id, id) = (tx.new_id(), tx.new_id())
  lot = Lot { harvest: harvest_id, count, holder: tx.user_id }
  harvest = Harvest { grower: tx.user_id, area, date, count }
  state.lapse_acknowledgements(tx.user_id, harvest)
  state.harvests.insert(harvest_id, harvest)
  add_lot(edit state, id, lot)
  record(edit state, edit tx, :tagged, id, lot)
  id
}

// Splits `count` oysters off as a new lot, and returns its id.
pub fn split(edit state: State, edit tx: Tx, id: Str, count: Count) -> Text {
  spec saved = (old state).lots.row(id)
  claim succeeds == (saved is some(was) and has_in_stock(tx.user_id, was) and count < was.count)
  claim if succeeds {
    saved is some(was) and has_part(state, id, was, result, count, :held)
  }

  claim if succeeds { changes_only(old state, state, id, result) }

  lot = lot_in_stock(state, tx, id)
  if count >= lot.count {
    fail error.conflict("A piece must be smaller than the lot's {lot.count}.", code: "too_many")
  }

  cut_off(edit state, edit tx, :split, id, lot, Lot { ..lot, count })
}

// The sender stays the lot's holder until the dealer confirms that it has arrived.
pub fn forward(edit state: State, edit tx: Tx, id: Str, dealer: Str) {
  spec saved = (old state).lots.row(id)
  claim succeeds
    == (saved is some(was)
      and has_in_stock(tx.user_id, was)
      and not (old state).is_unsafe(was)
      and dealer != tx.user_id
      and (old state).accounts.row(dealer)?.trade == :dealer)

  claim if succeeds {
    saved is some(was)
      and state.lots.row(id) == Lot { ..was, status: :in_transit, recipient: dealer }
  }

  claim if succeeds { changes_only(old state, state, id, id) }

  lot = lot_in_stock(state, tx, id)
  refuse_if_recalled(state, lot)
  if dealer == tx.user_id or state.accounts.get(dealer)?.trade != :dealer {
    fail error.bad_request("A lot can only go to another dealer.", code: "bad_recipient")
  }

  change(edit state, edit tx, :forwarded, id, Lot { ..lot, status: :in_transit, recipient: dealer })
}

// Sends a recalled lot back to its supplier. From then on it's a shipment like any other.
pub fn return_lot(edit state: State, edit tx: Tx, id: Str) {
  spec saved = (old state).lots.row(id)
  claim succeeds
    == (saved is some(was)
      and has_in_stock(tx.user_id, was)
      and (old state).is_unsafe(was)
      and supply.supplier_of((old state).trail, id) is not none)

  claim if succeeds {
    saved is some(was)
      and supply.supplier_of((old state).trail, id) is some(to)
      and state.lots.row(id) == Lot { ..was, status: :in_transit, recipient: to }
  }

  claim if succeeds { changes_only(old state, state, id, id) }

  lot = lot_in_stock(state, tx, id)
  if not state.is_recalled(lot) {
    fail error.conflict("Only a recalled lot can be returned.", code: "not_recalled")
  }

  supplier = supply.supplier_of(state.trail, id)
    else fail error.conflict("The lot has no supplier to go back to.", code: "no_supplier")
  state.lapse_acknowledgements(supplier, state.harvest_of(lot))
  sent = Lot { ..lot, status: :in_transit, recipient: supplier }
  change(edit state, edit tx, :returned, id, sent)
}

// The recipient says how many arrived, so that nobody signs for oysters that they don't have.
pub fn receive(edit state: State, edit tx: Tx, id: Str, count: Count) {
  spec saved = (old state).lots.row(id)
  claim succeeds == (saved is some(was) and was.recipient == tx.user_id and count == was.count)
  claim if succeeds {
    saved is some(was)
      and state.lots.row(id) == Lot { harvest: was.harvest, count, holder: tx.user_id }
  }

  claim if succeeds { changes_only(old state, state, id, id) }

  lot = access.incoming_lot(state, tx, id)
  if count != lot.count {
    fail error.conflict("The lot was sent with {lot.count} oysters.", code: "wrong_count")
  }

  received = Lot { ..lot, holder: tx.user_id, status: :held, recipient: none, refused: false }
  change(edit state, edit tx, :received, id, received)
}

// The recipient says that they don't have the lot, or have sent it back. If it's recalled, an
// official may say so for them. It stays in transit.
pub fn refuse(edit state: State, edit tx: Tx, id: Str) {
  spec saved = (old state).lots.row(id)
  claim succeeds
    == (saved is some(was)
      and was.status is :in_transit
      and not was.refused
      and (was.recipient == tx.user_id
        or (tx.role >= official_role and (old state).is_unsafe(was))))

  claim if succeeds { state.lots.row(id)?.refused == true }

  // It moves no oysters.
  claim if succeeds {
    saved is some(was)
      and state.lots.row(id) is some(now)
      and (now.holder, now.count, now.status) == (was.holder, was.count, was.status)
      and (now.harvest, now.recipient) == (was.harvest, was.recipient)
  }

  claim if succeeds { changes_only(old state, state, id, id) }

  lot = access.refusable_lot(state, tx, id)
  if lot.refused {
    fail error.conflict("The lot has already been refused.", code: "already_refused")
  }

  change(edit state, edit tx, :refused, id, Lot { ..lot, refused: true })
}

// Ends a shipment that was refused, lost or sent by mistake. If it's recalled, that takes its
// recipient out of the report, so it needs their word too, or an official's.
pub fn take_back(edit state: State, edit tx: Tx, id: Str) {
  spec saved = (old state).lots.row(id)
  claim succeeds
    == (saved is some(was)
      and was.holder == tx.user_id
      and was.status is :in_transit
      and (was.refused or not (old state).is_unsafe(was)))

  claim if succeeds {
    saved is some(was) and has_part(state, id, was, id, was.count, :held)
  }

  claim if succeeds { changes_only(old state, state, id, id) }

  lot = access.own_lot(state, tx, id)
  if lot.status is not :in_transit {
    fail error.conflict("The lot is {lot.status}.", code: "not_in_transit")
  }

  if not lot.refused and state.is_recalled(lot) {
    fail error.conflict(
      "The lot is recalled, so its recipient or an official has to refuse it first.",
      code: "not_refused",
    )
  }

  in_stock = Lot { ..lot, status: :held, recipient: none, refused: false }
  change(edit state, edit tx, :taken_back, id, in_stock)
}

// Returns the id of the lot that has the sold oysters.
pub fn sell(edit state: State, edit tx: Tx, id: Str, count: Count) -> Text {
  spec saved = (old state).lots.row(id)
  claim succeeds
    == (saved is some(was)
      and has_in_stock(tx.user_id, was)
      and not (old state).is_unsafe(was)
      and count <= was.count)

  claim if succeeds {
    saved is some(was) and has_part(state, id, was, result, count, :sold)
  }

  claim if succeeds { changes_only(old state, state, id, result) }

  lot = lot_in_stock(state, tx, id)
  refuse_if_recalled(state, lot)
  dispose(edit state, edit tx, :sold, id, lot, Lot { ..lot, count, status: :sold })
}

// Returns the id of the lot that has the destroyed oysters.
pub fn destroy(edit state: State, edit tx: Tx, id: Str, count: Count) -> Text {
  spec saved = (old state).lots.row(id)
  claim succeeds == (saved is some(was) and has_in_stock(tx.user_id, was) and count <= was.count)
  claim if succeeds {
    saved is some(was) and has_part(state, id, was, result, count, :destroyed)
  }

  claim if succeeds { changes_only(old state, state, id, result) }

  lot = lot_in_stock(state, tx, id)
  dispose(edit state, edit tx, :destroyed, id, lot, Lot { ..lot, count, status: :destroyed })
}

// If it's only part of the lot that's gone, that part becomes a lot of its own.
fn dispose(edit state: State, edit tx: Tx, action: Action, id: Str, lot: Lot, gone: Lot) -> Text {
  proved require state.lots.row(id) == lot and gone.harvest == lot.harvest
  claim if succeeds {
    every lot_id in [id, result] {
      state.trail.sum_change((old state).trail, step => Int(step.names(lot_id))) == 1
    }
  }

  if gone.count > lot.count {
    fail error.conflict("The lot has only {lot.count} oysters.", code: "too_many")
  }

  if gone.count < lot.count { return cut_off(edit state, edit tx, action, id, lot, gone) }
  change(edit state, edit tx, action, id, gone)
  id
}
