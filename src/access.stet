// Who may see and do what. A route that's only for officials says so by taking a `Staff`.
import error
import server/http { SignedIn }
import ./state { official_role, State }
import ./stock { Lot }

fn is_official(caller: SignedIn<Text>) -> Bool { caller.role == official_role }

pub fn permit_tagging(state: State, user: Str) {
  if state.accounts.get(user)?.trade != :grower {
    fail error.forbidden("Only a grower can tag a harvest.", code: "not_a_grower")
  }
}

// Someone else's lot gets 404, as if it didn't exist.
pub fn visible_lot(state: State, caller: SignedIn<Text>, id: Str) -> Lot {
  claim if succeeds {
    caller.role == official_role or result.holder == caller.id or result.recipient == caller.id
  }

  lot = error.found(state.lots.get(id))
  if not (is_official(caller) or lot.holder == caller.id or lot.recipient == caller.id) {
    fail error.not_found()
  }

  lot
}

pub fn permit_listing_lots(caller: SignedIn<Text>, account: Str) {
  if account != caller.id and not is_official(caller) {
    fail error.forbidden("Only an official can list someone else's lots.", code: "not_yours")
  }
}
