// The rules that every change to the stored data has to follow, whichever route made it.
//
// A rule is a test of the rows that changed, and then a pair of lines:
//
//     kept_rule = tx.keeps_rule("what the log calls it", passes_the_test)
//     proved require kept_rule
//
// The first line runs. If the test failed, nothing is saved and the client gets 500, so a route has
// to turn a bad request away itself. The second never runs, but has `stet prove` show that no route
// can fail the test.
part of state

pub State is saved_state.Stored {
  // A token may be replaced while a request that used it is still running.
  fn check_caller(self, user: saved_state.AppUser, _now: Moment) {
    hash = user.key_hash else return
    if @accounts.get(user.id)?.token_hash != hash { fail error.new(401, code: "token_replaced") }
  }

  fn rules(before: State, after: State, edit tx: Tx) {
    // A new table won't compile until it's listed here, as a reminder to give it rules.
    State {
      accounts: _,
      areas: _,
      harvests: _,
      lots: _,
      closures: _,
      trail: _,
      acknowledgements: _,
      token_replacements: _,
    } = after

    check_accounts(before, after, edit tx)
    check_areas_and_tags(before, after, edit tx)
    check_counts(before, after, edit tx)
    check_custody(before, after, edit tx)
    check_recalled_lots(before, after, edit tx)
    check_closures(before, after, edit tx)
    check_trail(before, after, edit tx)
    check_acknowledgements(before, after, edit tx)
    check_daily_limit(before, after, edit tx)

    // The rules are meant to add up to these two facts, so their proofs would notice a gap between
    // rules. They also have to stay in this function: without a `proved require` of its own, it
    // would have to prove the rules above for any change at all, and not just for the routes'.
    //
    // `tx.skips_proof` is only true in rules.tests, which breaks the rules on purpose. No route can
    // set it, since package.stet forbids that.
    if not tx.skips_proof {
      proved require if before.is_balanced() { after.is_balanced() }
      proved require contains_recalls(before, after)
    }
  }
}

// Each harvest's lots hold exactly as many oysters as its tag says. A new server starts out so, and
// `rules` has every change keep it so.
pub spec fn State.is_balanced(self) -> Bool {
  every id: Text { @oysters_of(id) == (@harvests.row(id)?.count else 0) }
}

pub spec fn State.oysters_of(self, harvest_id: Text) -> Int {
  @lots.entries().sum(((_, lot)) => if lot.harvest == harvest_id { lot.count } else { 0 })
}

pub proof fn new_state_is_balanced() { claim State {}.is_balanced() }

// A lot that was unsafe is unsafe still, and if it has moved, it's in stock, destroyed or on its
// way back to its supplier.
spec fn contains_recalls(before: State, after: State) -> Bool {
  every id: Text {
    if before.lots.row(id) is some(was) and before.is_unsafe(was) {
      after.lots.row(id) is some(now)
        and after.is_unsafe(now)
        and (now == was
          or stock.is_refusal(was, now)
          or now.status is :held | :destroyed
          or is_return(before, id, now))
    }
  }
}

fn check_accounts(before: State, after: State, edit tx: Tx) {
  State { accounts, token_replacements, .. } = after
  is_official = tx.role >= official_role
  accounts_stay =
    accounts.all_changes(before.accounts, (_, _, now) => is_official and now is not none)
  kept_accounts_stay =
    tx.keeps_rule("only an official changes an account, and none is removed", accounts_stay)
  proved require kept_accounts_stay

  // Otherwise a lot that's on its way to a dealer could end up with a grower.
  identity_is_fixed = accounts.all_changes(before.accounts, (_, was, now) => {
    (some(account), some(changed)) = (was, now) else return true
    changed == Account { ..account, contact: changed.contact, token_hash: changed.token_hash }
  })

  kept_identity_is_fixed =
    tx.keeps_rule("only an account's token and contact change", identity_is_fixed)
  proved require kept_identity_is_fixed

  tokens_are_traced = accounts.all_changes(before.accounts, (id, was, now) => {
    not has_new_token(was, now)
      or token_replacements.count_under(id) == before.token_replacements.count_under(id) + 1
  })

  kept_tokens_are_traced =
    tx.keeps_rule("each token replacement is recorded once", tokens_are_traced)
  proved require kept_tokens_are_traced

  records_are_true = token_replacements.all_changes(before.token_replacements, (key, was, now) => {
    was is none
      and now == TokenReplacement { official: tx.user_id, at: tx.now }
      and has_new_token(before.accounts.get(key.0), accounts.get(key.0))
  })

  kept_records_are_true =
    tx.keeps_rule("a token replacement's record is true, and never changes", records_are_true)
  proved require kept_records_are_true
}

// Whether an account's token was replaced, where none stands for no account.
fn has_new_token(was: Account?, now: Account?) -> Bool {
  was is some(account) and now is some(changed) and changed.token_hash != account.token_hash
}

fn check_areas_and_tags(before: State, after: State, edit tx: Tx) {
  State { accounts, areas, harvests, .. } = after
  is_official = tx.role >= official_role
  areas_are_added = areas.all_changes(before.areas, (_, was, _) => is_official and was is none)
  kept_areas_are_added =
    tx.keeps_rule("only an official adds an area, and it never changes", areas_are_added)
  proved require kept_areas_are_added

  tags_are_fixed = harvests.all_old_rows(before.harvests, _ => false)
    and harvests.all_new_values(
      before.harvests,
      harvest => harvest.grower,
      grower => grower == tx.user_id and accounts.get(grower)?.trade == :grower,
    )
  kept_tags_are_fixed =
    tx.keeps_rule("only a grower tags a harvest, and its tag never changes", tags_are_fixed)
  proved require kept_tags_are_fixed

  // No closure could ever cover a harvest from an unknown area.
  tags_make_sense = harvests.all_changes(before.harvests, (_, _, now) => {
    now is some(harvest) and areas.has(harvest.area) and stock.has_come(harvest.date, tx.now)
  })

  kept_tags_make_sense =
    tx.keeps_rule("a tag has a known area, and a date that has come", tags_make_sense)
  proved require kept_tags_make_sense

  tags_are_recent = harvests.all_changes(before.harvests, (_, _, now) => {
    now is some(harvest) and stock.is_recent(harvest.date, tx.now)
  })

  kept_tags_are_recent = tx.keeps_rule("a new tag's date is recent", tags_are_recent)
  proved require kept_tags_are_recent
}

// Every tagged oyster is in exactly one lot of its harvest.
fn check_counts(before: State, after: State, edit tx: Tx) {
  State { harvests, lots, .. } = after
  lots_add_up = lots.totals_match(
    before.lots,
    key: lot => lot.harvest,
    amount: lot => lot.count,
    totals: harvests,
    totals_before: before.harvests,
    total: harvest => harvest.count,
  )
  kept_lots_add_up = tx.keeps_rule("a harvest's lots add up to its tag", lots_add_up)
  proved require kept_lots_add_up

  // The totals alone would let two lots of one size swap harvests, and so escape a recall.
  harvest_is_fixed =
    lots.all_changes(before.lots, (_, was, now) => was is none or was?.harvest == now?.harvest)

  kept_harvest_is_fixed = tx.keeps_rule("a lot keeps its harvest for good", harvest_is_fixed)
  proved require kept_harvest_is_fixed
}

// Who may change a lot, and how.
fn check_custody(before: State, after: State, edit tx: Tx) {
  State { accounts, lots, .. } = after
  is_official = tx.role >= official_role

  // A sender who could mark a lot as refused would be giving the recipient's word for them.
  refusals_are_allowed = lots.all_changes(before.lots, (_, was, now) => {
    lot = now else return true
    if not lot.refused { return true }
    stock.is_refusal(was, now)
      and (lot.recipient == tx.user_id or (is_official and after.is_recalled(lot)))
  })

  kept_refusals_are_allowed = tx.keeps_rule(
    "only its recipient, or in a recall an official, refuses a lot, which moves nothing",
    refusals_are_allowed,
  )
  proved require kept_refusals_are_allowed

  only_holder = lots.all_changes(before.lots, (_, was, now) => may_change(tx.user_id, was, now))
  kept_only_holder =
    tx.keeps_rule("only its holder changes a lot, but for a receipt or a refusal", only_holder)
  proved require kept_only_holder

  gone_is_final = lots.all_old_rows(before.lots, lot => lot.status is :held | :in_transit)
  kept_gone_is_final = tx.keeps_rule("a lot that's sold or destroyed never changes", gone_is_final)
  proved require kept_gone_is_final

  shipments_stay_whole = lots.all_changes(before.lots, (_, was, now) => {
    was?.status != :in_transit
      or stock.is_refusal(was, now)
      or (now?.status == :held and now?.count == was?.count)
  })

  kept_shipments_stay_whole =
    tx.keeps_rule("a lot in transit is only received, refused or taken back", shipments_stay_whole)
  proved require kept_shipments_stay_whole

  safe_go_to_dealers = lots.all_changes(before.lots, (_, was, now) => {
    recipient = now?.recipient else return true
    if stock.is_refusal(was, now) { return true }  // It sends nothing.
    (accounts.get(recipient)?.trade == :dealer and now?.holder != recipient)
      or (now is some(lot) and after.is_recalled(lot))  // It can only be a return, as below.
  })

  kept_safe_go_to_dealers =
    tx.keeps_rule("a lot that isn't recalled goes only to another dealer", safe_go_to_dealers)
  proved require kept_safe_go_to_dealers
}

// Whether `user` may be the one who turns `was` into `now`, where none stands for no lot.
fn may_change(user: Str, was: Lot?, now: Lot?) -> Bool {
  after = now else return false
  before = was else return after.holder == user
  if stock.is_refusal(was, now) { return true }  // Another rule says who may refuse.
  is_receipt = before.recipient == user and after.status is :held and after.count == before.count
  after.holder == user and (before.holder == user or is_receipt)
}

fn check_recalled_lots(before: State, after: State, edit tx: Tx) {
  State { lots, .. } = after
  recalled_only_go_back = lots.all_changes(before.lots, (id, was, now) => {
    lot = now else return true
    lot.status is :held | :destroyed
      or stock.is_refusal(was, now)
      or not after.is_recalled(lot)
      or is_return(before, id, lot)
  })

  kept_recalled_only_go_back = tx.keeps_rule(
    "recalled oysters aren't sold, and are sent only to their supplier",
    recalled_only_go_back,
  )
  proved require kept_recalled_only_go_back

  // A report names a lot's holder and its recipient. Anyone who may have recalled oysters stays
  // one or the other, unless they or an official have said that they don't have them.
  recipients_stay_named = lots.all_changes(before.lots, (_, was, now) => {
    lot = was else return true
    recipient = lot.recipient else return true
    now?.recipient == recipient
      or now?.holder == recipient
      or (lot.refused and now?.holder == lot.holder and tx.user_id == lot.holder)
      or not after.is_recalled(lot)
  })

  kept_recipients_stay_named =
    tx.keeps_rule("a recalled shipment comes back only once it's refused", recipients_stay_named)
  proved require kept_recipients_stay_named
}

// Whether `now` is all of a lot that was in stock, on its way to its supplier.
fn is_return(before: State, id: Str, now: Lot) -> Bool {
  was = before.lots.get(id) else return false
  supplier = supply.supplier_of(before.trail, id) else return false
  was.status is :held and now == Lot { ..was, status: :in_transit, recipient: supplier }
}

fn check_closures(before: State, after: State, edit tx: Tx) {
  State { accounts, areas, harvests, lots, closures, acknowledgements, .. } = after
  is_official = tx.role >= official_role
  recalls_stand = closures.all_changes(before.closures, (id, was, now) => {
    changed = now else return false
    closure = was else return is_official
    if changed.is_withdrawn() {
      return is_official and not after.would_free_harvest(id, closure)
    }

    is_official and not after.would_drop_harvest(closure, changed)
  })

  kept_recalls_stand = tx.keeps_rule(
    "only an official declares, ends or withdraws a closure, and what's recalled stays so",
    recalls_stand,
  )
  proved require kept_recalls_stand

  closures_are_true = closures.all_changes(before.closures, (_, was, now) => {
    closure = now else return true
    is_new_end = closure.last_day != was?.last_day
    if is_new_end and closure.last_day is some(last_day) and last_day < closure.first_day {
      return false
    }

    if was is some(earlier) {
      return closure
        == Closure { ..earlier, last_day: closure.last_day, withdrawal: closure.withdrawal }
    }

    areas.has(closure.area)
      and stock.has_come(closure.first_day, tx.now)
      and closure.official == tx.user_id
      and closure.declared_at == tx.now
  })

  kept_closures_are_true =
    tx.keeps_rule("a closure makes sense, and is only ended or withdrawn", closures_are_true)
  proved require kept_closures_are_true

  withdrawals_are_true = closures.all_changes(before.closures, (_, was, now) => {
    if was?.withdrawal is not none { return false }
    if now?.withdrawal is none { return true }
    withdrawal = Withdrawal { official: tx.user_id, at: tx.now }
    was is some(closure) and now == Closure { ..closure, withdrawal }
  })

  kept_withdrawals_are_true =
    tx.keeps_rule("a withdrawal says who made it and when, and is final", withdrawals_are_true)
  proved require kept_withdrawals_are_true

  // So it leaves every other closure's report and progress as they were.
  withdrawals_are_alone = closures.all_changes(before.closures, (id, _, now) => {
    if now?.withdrawal is none { return true }
    closures.all_changes(before.closures, (changed_id, _, _) => changed_id == id)
      and accounts.all_changes(before.accounts, (_, _, _) => false)
      and harvests.all_changes(before.harvests, (_, _, _) => false)
      and lots.all_changes(before.lots, (_, _, _) => false)
      and acknowledgements.all_changes(before.acknowledgements, (_, _, _) => false)
  })

  kept_withdrawals_are_alone =
    tx.keeps_rule("a withdrawal changes nothing but its closure", withdrawals_are_alone)
  proved require kept_withdrawals_are_alone
}

fn check_trail(before: State, after: State, edit tx: Tx) {
  State { lots, trail, .. } = after
  is_recorded = lots.all_changes(before.lots, (_, _, now) => {
    now is some(lot) and trail.count_under(lot.harvest) > before.trail.count_under(lot.harvest)
  })

  kept_is_recorded = tx.keeps_rule("a change to a lot adds to its harvest's trail", is_recorded)
  proved require kept_is_recorded

  trail_is_fixed =
    trail.all_changes(before.trail, (_, was, now) => was is none and now?.account == tx.user_id)
  kept_trail_is_fixed = tx.keeps_rule("a step names who took it, and never changes", trail_is_fixed)
  proved require kept_trail_is_fixed

  steps_are_true = trail.all_changes(before.trail, (key, _, now) => {
    now is some(step) and step.at == tx.now and is_true_step(before, after, key.0, step)
  })

  kept_steps_are_true = tx.keeps_rule("a step says what happened, and when", steps_are_true)
  proved require kept_steps_are_true

  one_step_each = lots.all_changes(before.lots, (id, _, _) => {
    trail.total_change(before.trail, step => Int(step.names(id))) == 1
  })

  kept_one_step_each = tx.keeps_rule("one new step names each lot that changes", one_step_each)
  proved require kept_one_step_each
}

// Whether `step` belongs in this harvest's trail, and says what a change did to the lots it names.
fn is_true_step(before: State, after: State, harvest_id: Str, step: Step) -> Bool {
  lot = after.lots.get(step.lot) else return false
  if lot.harvest != harvest_id or not step.describes(before.lots.get(step.lot), lot) {
    return false
  }

  // A shipment is a return just if it's recalled as it leaves.
  if step.to is not none and (step.action is :returned) != after.is_recalled(lot) { return false }

  source = step.cut_from else return true
  before.lots.get(source) is some(whole)
    and after.lots.get(source) is some(rest)
    and whole.is_cut_into(lot, rest)
}

fn check_acknowledgements(before: State, after: State, edit tx: Tx) {
  State { harvests, closures, trail, acknowledgements, .. } = after
  is_official = tx.role >= official_role
  own_word = acknowledgements.all_changes(before.acknowledgements, (key, was, now) => {
    given = now else return true
    was is none
      and closures.get(key.0)?.is_withdrawn() == false
      and key.1 == tx.user_id
      and not is_official
      and given.at == tx.now
  })

  kept_own_word = tx.keeps_rule("only the account itself acknowledges, and says when", own_word)
  proved require kept_own_word

  steps_lapse = trail.all_changes(before.trail, (key, _, now) => {
    step = now else return true
    account = step.lapses_for() else return true
    harvests.get(key.0) is some(harvest)
      and after.closures_covering(harvest).all(id => not acknowledgements.has((id, account)))
  })

  kept_steps_lapse = tx.keeps_rule("a tag or a return lapses acknowledgements", steps_lapse)
  proved require kept_steps_lapse

  extensions_lapse = closures.all_changes(before.closures, (id, was, now) => {
    not stock.is_extension(was, now) or acknowledgements.count_under(id) == 0
  })

  kept_extensions_lapse =
    tx.keeps_rule("a later last day lapses acknowledgements", extensions_lapse)
  proved require kept_extensions_lapse

  others_stand = acknowledgements.all_changes(before.acknowledgements, (key, _, now) => {
    now is not none or has_cause_to_lapse(before, after, key.0, key.1)
  })

  kept_others_stand = tx.keeps_rule("nothing else lapses an acknowledgement", others_stand)
  proved require kept_others_stand
}

// Whether a change did something that lapses this account's acknowledgement of this closure.
fn has_cause_to_lapse(before: State, after: State, closure_id: Str, account: Str) -> Bool {
  closure = after.closures.get(closure_id) else return false
  if stock.is_extension(before.closures.get(closure_id), closure) { return true }
  are_steps_unrelated = after.trail.all_changes(before.trail, (key, _, now) => {
    (some(step), some(harvest)) = (now, after.harvests.get(key.0)) else return true
    step.lapses_for() != account or not closure.covers(harvest)
  })

  not are_steps_unrelated
}

// This keeps one account, or a client that's stuck in a loop, from filling the server.
const max_daily_steps = 20_000

// An honest request may break this rule, so it's only checked as it runs. It has a message, and the
// client gets that with a 409.
fn check_daily_limit(before: State, after: State, edit tx: Tx) {
  State { trail, .. } = after
  steps_today = trail.count_by(it => it.account_and_day, (tx.user_id, time.date(tx.now)))
  are_exempt = trail.all_changes(before.trail, (_, _, now) => now is some(step) and is_exempt(step))
  tx.guard_rule(
    "an account takes a limited number of steps a day",
    are_exempt or steps_today <= max_daily_steps,
    message: "This account has recorded as much as it may today.",
  )
}

// The daily limit never stops a step that a recall needs. These can't fill the server, since a
// shipment allows just two and a lot one, and making either of those is limited.
fn is_exempt(step: Step) -> Bool {
  match step.action {
    :received | :refused | :taken_back => true
    :destroyed => step.cut_from is none
    :tagged | :split | :forwarded | :returned | :sold => false
  }
}
