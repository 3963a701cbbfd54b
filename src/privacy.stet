// Proves that asking about a lot, or trying to change one, reveals nothing of other people's stock.
// Nothing calls this code. The claims on the list of lots are in lots.stet.
import error
import server/saved_state { Tx }
import ./custody
import ./lots { LotJson }
import ./state { official_role, State }
import ./stock { Count, Lot }

// Every route under /lots/:id, with its body. Add a case for each new one.
pub type LotRequest =
  | get
  | split(Count)
  | forward(dealer: Text)
  | return_lot
  | receive(Count)
  | refuse
  | take_back
  | sell(Count)
  | destroy(Count)

// The reply to a change that works isn't compared here. custody.stet claims what the caller's lot
// then is, and `lots.view` claims that the reply has just that.
type Outcome = shown(LotJson) | changed | refused(error.Error)

fn carry_out(edit state: State, edit tx: Tx, id: Text, request: LotRequest) -> Outcome {
  match request {
    :get => return :shown(lots.view(state, tx.user_id, tx.role, id))
    :split(count) => _ = custody.split(edit state, edit tx, id, count)
    :forward(dealer) => custody.forward(edit state, edit tx, id, dealer)
    :return_lot => custody.return_lot(edit state, edit tx, id)
    :receive(count) => custody.receive(edit state, edit tx, id, count)
    :refuse => custody.refuse(edit state, edit tx, id)
    :take_back => custody.take_back(edit state, edit tx, id)
    :sell(count) => _ = custody.sell(edit state, edit tx, id, count)
    :destroy(count) => _ = custody.destroy(edit state, edit tx, id, count)
  }

  :changed
}

fn outcome_of(take state: State, take tx: Tx, id: Text, request: LotRequest) -> Outcome {
  // allow(lost-edit): only the outcome is compared
  carry_out(edit state, edit tx, id, request) catch refusal { :refused(refusal) }
}

// This doesn't call `access.visible_lot`, or a slip there would change the rule along with the
// code.
fn is_hidden_from(user: Str, lot: Lot?) -> Bool { lot?.holder != user and lot?.recipient != user }

// Adding, changing or removing someone else's lot makes no difference to the outcome, for
// anyone but an official. That's so whether the request is about that lot or another.
pub fn hidden_lot_changes_no_reply(
  edit state: State,
  tx: Tx,
  asked_id: Text,
  request: LotRequest,
  hidden_id: Text,
  other: Lot?,
) -> ProofOnly<Bool> fails nothing {
  claim result

  is_secret =
    is_hidden_from(tx.user_id, state.lots.get(hidden_id)) and is_hidden_from(tx.user_id, other)
  if tx.role >= official_role or not is_secret { return proof_only(true) }

  before = outcome_of(copy state, copy tx, asked_id, request)
  if other is some(lot) { state.lots.put(hidden_id, lot) } else { state.lots.remove(hidden_id) }
  after = outcome_of(copy state, copy tx, asked_id, request)
  proof_only(identical(before, after))
}
