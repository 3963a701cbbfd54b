// Who may see and do what. A route that's only for officials says so by taking a `Staff`.
import error
import server/saved_state { Tx }
import ./state { official_role, State }
import ./stock { Lot }

pub fn permit_tagging(state: State, user: Str) {
  if state.accounts.get(user)?.trade != :grower {
    fail error.forbidden("Only a grower can tag a harvest.", code: "not_a_grower")
  }
}

// Someone else's lot gets 404, as if it didn't exist.
pub fn visible_lot(state: State, user: Str, role: Int, id: Str) -> Lot {
  claim if succeeds {
    role >= official_role or result.holder == user or result.recipient == user
  }

  lot = error.found(state.lots.get(id))
  if not (role >= official_role or lot.holder == user or lot.recipient == user) {
    fail error.not_found()
  }

  lot
}

pub fn own_lot(state: State, tx: Tx, id: Str) -> Lot {
  lot = visible_lot(state, tx.user_id, tx.role, id)
  if lot.holder != tx.user_id {
    fail error.forbidden("Only the lot's holder can do that.", code: "not_holder")
  }

  lot
}

pub fn incoming_lot(state: State, tx: Tx, id: Str) -> Lot {
  lot = visible_lot(state, tx.user_id, tx.role, id)
  if lot.recipient != tx.user_id {
    fail error.forbidden("The lot isn't on its way to you.", code: "not_recipient")
  }

  lot
}

// An official can find out where recalled oysters are, and so may answer for their recipient.
pub fn refusable_lot(state: State, tx: Tx, id: Str) -> Lot {
  if tx.role >= official_role
      and state.lots.get(id) is some(lot)
      and lot.status is :in_transit
      and state.is_recalled(lot) {
    return lot
  }

  incoming_lot(state, tx, id)
}

// Whose lots to list, given the account that the request named, if any.
pub fn account_to_list(state: State, user: Text, role: Int, named: Text?) -> Text {
  // An official holds no lots, and an empty list could be taken to mean that nothing is recalled.
  if named is none and role >= official_role {
    fail error.bad_request(
      "Say whose lots to list, with account. For all that's recalled, see GET /closures/:id/report.",
      code: "account_required",
    )
  }

  account = named else return user
  if account != user and role < official_role {
    fail error.forbidden("Only an official can list someone else's lots.", code: "not_yours")
  }

  if not state.accounts.has(account) { fail error.not_found() }
  account
}

pub fn permit_notices(role: Int) {
  if role >= official_role {
    fail error.forbidden("Only a grower or a dealer has notices.", code: "no_account")
  }
}
