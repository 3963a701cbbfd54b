// The stored data, and the rules that every change to it has to follow.
import error
import time { Date }
import server/saved_state { Tx }
import server/store
import ./stock { Closure, Harvest, Lot, Step, Withdrawal }
import ./supply

pub const official_role = 1

// This keeps one account, or a client that's stuck in a loop, from filling the server.
const max_daily_steps = 20_000

pub type Name = Text
  where not it.is_blank() and it.char_count() <= 200, "must have 1 to 200 characters"

// A code has only one spelling, so that a closure can't miss a harvest over a capital or a space.
pub type AreaCode = Text
  where 1 <= it.size <= 40 and it.bytes.all(byte => byte is 'A'..='Z' | '0'..='9' | '-'),
    "must be 1 to 40 capital letters, digits or hyphens"

pub data Area { name: Name }

pub type Trade = grower | dealer
pub data Account { trade: Trade, name: Name, contact: Name, token_hash: Text }
pub data AccountIndexes { token_hash: store.Index<Text>, trade: store.Index<Text> }

pub AccountIndexes is store.Indexes<Text, Account> {
  fn add_keys(edit self, _id: Text, account: Account) {
    @token_hash.add_unique(account.token_hash)
    @trade.add(account.trade.name)
  }
}

// The official who replaced a token could act as its account from then on.
pub data TokenReplacement { official: Text, at: Moment }

// It has a day's number, since proofs can't follow a range of dates.
pub data HarvestIndexes { area_and_day: store.Index<(Text, Int)> }

pub HarvestIndexes is store.Indexes<Text, Harvest> {
  fn add_keys(edit self, _id: Text, harvest: Harvest) {
    @area_and_day.add((harvest.area, harvest.date.day_number()))
  }
}

pub data LotIndexes {
  harvest: store.Index<Text>,
  party: store.Index<Text>,
  party_and_status: store.Index<(Text, Text)>,
}

pub LotIndexes is store.Indexes<Text, Lot> {
  fn add_keys(edit self, _id: Text, lot: Lot) {
    @harvest.add(lot.harvest)
    @party.add(lot.holder)
    @party_and_status.add((lot.holder, lot.status.name))
    if lot.recipient is some(recipient) {
      @party.add(recipient)
      @party_and_status.add((recipient, lot.status.name))
    }
  }
}

pub data ClosureIndexes { area: store.Index<Text> }

pub ClosureIndexes is store.Indexes<Text, Closure> {
  fn add_keys(edit self, _id: Text, closure: Closure) { @area.add(closure.area) }
}

// `journey` has the steps that say how a lot reached its holder, by the lot's id.
pub data StepIndexes { account_and_day: store.Index<(Text, Date)>, journey: store.Index<Text> }

pub StepIndexes is store.Indexes<(Text, Text), Step> {
  fn add_keys(edit self, _key: (Text, Text), step: Step) {
    @account_and_day.add((step.account, time.date(step.at)))
    if step.action is :split | :forwarded | :returned | :received { @journey.add(step.lot) }
  }
}

// By harvest, and then by an id that keeps the steps in order.
pub type Trail = store.Table<(Text, Text), Step, store.InMemory, StepIndexes>

// An account's word that it has heard of a closure.
pub data Acknowledgement { at: Moment }

pub type State {
  pub accounts: store.Table<Text, Account, store.InMemory, AccountIndexes> = store.Table(),
  pub areas: store.Table<Text, Area> = store.Table(),  // by code
  pub harvests: store.Table<Text, Harvest, store.InMemory, HarvestIndexes> = store.Table(),
  pub lots: store.Table<Text, Lot, store.InMemory, LotIndexes> = store.Table(),
  pub closures: store.Table<Text, Closure, store.InMemory, ClosureIndexes> = store.Table(),
  pub trail: Trail = store.Table(),

  // By closure, and then by account. One that lapses is removed, so it can never count.
  pub acknowledgements: store.Table<(Text, Text), Acknowledgement> = store.Table(),

  // By account, and then by an id that keeps them in order.
  pub token_replacements: store.Table<(Text, Text), TokenReplacement> = store.Table(),
}

pub State is store.Tables

pub const database = saved_state.Database<State>.new()

pub fn State.harvest_of(self, lot: Lot) -> Harvest {
  claim @harvests.row(lot.harvest) == result

  @harvests.get(lot.harvest) else panic("a lot's harvest is never removed")
}

// This is worked out each time and not saved with the lots, so a closure takes effect in one small
// change, and no piece or late tag can miss it.
pub fn State.is_recalled(self, harvest: Harvest) -> Bool {
  claim result == any id: Text {
    @closures.row(id) is some(closure) and closure.covers(harvest)
  }

  closures = @closures.all_with_key(it => it.area, harvest.area).values()
  closures.any(closure => closure.covers(harvest))
}

fn State.closures_covering(self, harvest: Harvest) -> List<Text> {
  claim every id: Text {
    result.has(id) == (@closures.row(id) is some(closure) and closure.covers(harvest))
  }

  in_area = @closures.all_with_key(it => it.area, harvest.area).to_list()
  in_area.filter(((_, closure)) => closure.covers(harvest)).map(((id, _)) => id)
}

// Lapses an account's acknowledgement of each closure that covers this harvest.
pub fn State.lapse_acknowledgements(edit self, account: Text, harvest: Harvest) {
  claim identical(self, State { ..old self, acknowledgements: @acknowledgements })
  claim every id: Text, whose: Text {
    is_due = whose == account and @closures.row(id) is some(closure) and closure.covers(harvest)
    @acknowledgements.row((id, whose))
      == if is_due { none } else { (old @acknowledgements).row((id, whose)) }
  }

  ids = @closures_covering(harvest)
  for done, closure_id in ids {
    invariant every id: Text, whose: Text {
      is_done = whose == account and ids[..done].has(id)
      @acknowledgements.row((id, whose))
        == if is_done { none } else { (old @acknowledgements).row((id, whose)) }
    }

    @acknowledgements.remove((closure_id, account))
  }
}

fn State.is_recalled_lot(self, lot: Lot) -> Bool {
  @harvests.get(lot.harvest) is some(harvest) and @is_recalled(harvest)
}

// The ids of the harvests that `closure` covers, oldest tag first. It reads none of the others.
pub fn State.recalled_by(self, closure: Closure) -> List<Text> {
  claim every id: Text {
    result.has(id) == (@harvests.row(id) is some(harvest) and closure.covers(harvest))
  }

  claim result.all_distinct(id => id)

  (first, last) = closure.days()
  var ids = @harvests_between(closure.area, first, last)
  ids.sort()
  ids.dedup()  // None is repeated, but a proof doesn't know that of a range.
  ids
}

spec fn State.is_between(self, id: Text, area: Text, first: Int, last: Int) -> Bool {
  @harvests.row(id) is some(harvest)
    and harvest.area == area
    and first <= harvest.date.day_number() <= last
}

fn State.harvests_between(self, area: Text, first: Int, last: Int) -> List<Text> {
  claim every id: Text {
    if result.has(id) { @is_between(id, area, first, last) }
  }

  // No proof of this is found if it calls `is_between`.
  claim every id: Text {
    if @harvests.row(id) is some(harvest)
        and harvest.area == area
        and first <= harvest.date.day_number() <= last {
      result.has(id)
    }
  }

  @harvests.all_by(it => it.area_and_day).from((area, first)).through((area, last)).keys()
}

fn State.has_harvest_between(self, area: Text, first: Int, last: Int) -> Bool {
  claim result == any id: Text { @is_between(id, area, first, last) }

  by_day = @harvests.all_by(it => it.area_and_day)
  ids = by_day.from((area, first)).through((area, last)).limit(1).keys()
  prove every id: Text {
    if ids.has(id) { @is_between(id, area, first, last) }
  }

  prove every id: Text {
    if @is_between(id, area, first, last) { ids.size > 0 }
  }

  ids.size > 0
}

// Whether some harvest that `closure` recalls is outside `changed`.
pub fn State.would_release(self, closure: Closure, changed: Closure) -> Bool {
  claim result == any id: Text {
    @harvests.row(id) is some(harvest) and closure.covers(harvest) and not changed.covers(harvest)
  }

  ((first, last), (new_first, new_last)) = (closure.days(), changed.days())
  if changed.area != closure.area { return @has_harvest_between(closure.area, first, last) }
  @has_harvest_between(closure.area, first, min(last, new_first - 1))
    or @has_harvest_between(closure.area, max(first, new_last + 1), last)
}

pub spec fn State.is_covered_without(self, id: Text, harvest: Harvest) -> Bool {
  any other_id: Text {
    other_id != id and @closures.row(other_id) is some(other) and other.covers(harvest)
  }
}

// Whether `closure` covers some harvest that no saved closure but `id` does.
pub fn State.recalls_alone(self, id: Str, closure: Closure) -> Bool {
  claim result == any harvest_id: Text {
    @harvests.row(harvest_id) is some(harvest)
      and closure.covers(harvest)
      and not @is_covered_without(id, harvest)
  }

  (first, last) = closure.days()
  @has_harvest_outside(closure.area, first, last, @other_periods(id, closure.area))
}

// The periods of an area's closures, leaving out the closure `id`.
fn State.other_periods(self, id: Str, area: Text) -> List<(Int, Int)> {
  claim every i in 0..result.size, j in i..result.size { result[i].0 <= result[j].0 }
  claim every harvest_id: Text {
    if @harvests.row(harvest_id) is some(harvest) and harvest.area == area {
      @is_outside(harvest_id, area, result) == not @is_covered_without(id, harvest)
    }
  }

  in_area = @closures.all_with_key(it => it.area, area).to_list()
  others = in_area.filter(((other_id, _)) => other_id != id)
  prove every (other_id, other) in others {
    other_id != id and @closures.row(other_id) == other and other.area == area
  }

  periods_of(others)
}

// Their first and last days, in order of the first.
fn periods_of(closures: [(Text, Closure)]) -> List<(Int, Int)> {
  claim every i in 0..result.size, j in i..result.size { result[i].0 <= result[j].0 }
  claim every harvest: Harvest {
    result.any(((start, end)) => start <= harvest.date.day_number() <= end)
      == closures.any(((_, closure)) => closure.covers(Harvest { ..harvest, area: closure.area }))
  }

  var periods = closures.map(((_, closure)) => closure.days())
  periods.sort_by(period => period.0)
  periods
}

spec fn State.is_outside(self, id: Text, area: Text, periods: [(Int, Int)]) -> Bool {
  every (start, end) in periods { not @is_between(id, area, start, end) }
}

// Whether a harvest from between these days is in none of the periods. It looks only in the gaps
// that they leave, and so reads no more than one harvest.
fn State.has_harvest_outside(
  self,
  area: Text,
  first: Int,
  last: Int,
  periods: [(Int, Int)],
) -> Bool {
  proved require every i in 0..periods.size, j in i..periods.size { periods[i].0 <= periods[j].0 }
  claim result == any id: Text {
    @is_between(id, area, first, last) and @is_outside(id, area, periods)
  }

  var next = first
  for done, (start, end) in periods {
    invariant next >= first and every period in periods[..done] { period.1 < next }
    invariant every id: Text {
      if @is_between(id, area, first, min(last, next - 1)) { not @is_outside(id, area, periods) }
    }

    if @has_harvest_between(area, next, min(last, start - 1)) { return true }
    next = max(next, end + 1)
  }

  @has_harvest_between(area, next, last)
}

// Each harvest's lots hold exactly as many oysters as its tag says. A new server starts out so, and
// `rules` has every change keep it so.
pub spec fn State.is_balanced(self) -> Bool {
  every id: Text { @oysters_of(id) == (@harvests.row(id)?.count else 0) }
}

pub spec fn State.oysters_of(self, harvest_id: Text) -> Int {
  @lots.entries().sum(((_, lot)) => if lot.harvest == harvest_id { lot.count } else { 0 })
}

pub proof fn new_state_is_balanced() { claim State {}.is_balanced() }

pub spec fn State.is_unsafe(self, lot: Lot) -> Bool {
  @harvests.row(lot.harvest) is some(harvest) and any id: Text {
    @closures.row(id) is some(closure) and closure.covers(harvest)
  }
}

// A lot that was unsafe is unsafe still, and if it has moved, it's in stock, destroyed or on its
// way back to its supplier.
spec fn contains_recalls(before: State, after: State) -> Bool {
  every id: Text {
    if before.lots.row(id) is some(was) and before.is_unsafe(was) {
      after.lots.row(id) is some(now)
        and after.is_unsafe(now)
        and (now == was
          or stock.is_refusal(was, now)
          or now.status is :held | :destroyed
          or is_return(before, id, now))
    }
  }
}

pub State is saved_state.Stored {
  // A token may be replaced while a request that used it is still running.
  fn check_caller(self, user: saved_state.AppUser, _now: Moment) {
    hash = user.key_hash else return
    if @accounts.get(user.id)?.token_hash != hash { fail error.new(401, code: "token_replaced") }
  }

  // This runs after every change, whichever route made it. If a rule is broken, nothing is saved.
  fn rules(before: State, after: State, edit tx: Tx) {
    // A new table won't compile until it's listed here.
    State {
      accounts,
      areas,
      harvests,
      lots,
      closures,
      trail,
      acknowledgements,
      token_replacements,
    } = after

    is_official = tx.role >= official_role
    accounts_stay =
      accounts.all_changes(before.accounts, (_, _, now) => is_official and now is not none)
    kept_accounts_stay =
      tx.keeps_rule("only an official changes an account, and none is removed", accounts_stay)
    proved require kept_accounts_stay

    // Otherwise a lot that's on its way to a dealer could end up with a grower.
    identity_is_fixed = accounts.all_changes(before.accounts, (_, was, now) => {
      (some(account), some(changed)) = (was, now) else return true
      changed == Account { ..account, contact: changed.contact, token_hash: changed.token_hash }
    })

    kept_identity_is_fixed =
      tx.keeps_rule("only an account's token and contact change", identity_is_fixed)
    proved require kept_identity_is_fixed

    tokens_are_traced = accounts.all_changes(before.accounts, (id, was, now) => {
      not has_new_token(was, now)
        or token_replacements.count_under(id) == before.token_replacements.count_under(id) + 1
    })

    kept_tokens_are_traced =
      tx.keeps_rule("each token replacement is recorded once", tokens_are_traced)
    proved require kept_tokens_are_traced

    records_are_true = token_replacements.all_changes(
      before.token_replacements,
      (key, was, now) => {
        was is none
          and now == TokenReplacement { official: tx.user_id, at: tx.now }
          and has_new_token(before.accounts.get(key.0), accounts.get(key.0))
      },
    )

    kept_records_are_true =
      tx.keeps_rule("a token replacement's record is true, and never changes", records_are_true)
    proved require kept_records_are_true

    areas_are_added = areas.all_changes(before.areas, (_, was, _) => is_official and was is none)
    kept_areas_are_added =
      tx.keeps_rule("only an official adds an area, and it never changes", areas_are_added)
    proved require kept_areas_are_added

    tags_are_fixed = harvests.all_old_rows(before.harvests, _ => false)
      and harvests.all_new_values(
        before.harvests,
        harvest => harvest.grower,
        grower => {
          grower == tx.user_id and accounts.get(grower)?.trade == :grower
        },
      )
    kept_tags_are_fixed =
      tx.keeps_rule("only a grower tags a harvest, and its tag never changes", tags_are_fixed)
    proved require kept_tags_are_fixed

    // No closure could ever cover a harvest from an unknown area.
    tags_make_sense = harvests.all_changes(before.harvests, (_, _, now) => {
      now is some(harvest) and areas.has(harvest.area) and stock.has_come(harvest.date, tx.now)
    })

    kept_tags_make_sense =
      tx.keeps_rule("a tag has a known area, and a date that has come", tags_make_sense)
    proved require kept_tags_make_sense

    tags_are_recent = harvests.all_changes(before.harvests, (_, _, now) => {
      now is some(harvest) and stock.is_recent(harvest.date, tx.now)
    })

    kept_tags_are_recent = tx.keeps_rule("a new tag's date is recent", tags_are_recent)
    proved require kept_tags_are_recent

    lots_add_up = lots.totals_match(
      before.lots,
      key: lot => lot.harvest,
      amount: lot => lot.count,
      totals: harvests,
      totals_before: before.harvests,
      total: harvest => harvest.count,
    )
    kept_lots_add_up = tx.keeps_rule("a harvest's lots add up to its tag", lots_add_up)
    proved require kept_lots_add_up
    if not tx.skips_proof {
      proved require if before.is_balanced() { after.is_balanced() }
    }

    // The totals alone would let two lots of one size swap harvests, and so escape a recall.
    harvest_is_fixed = lots.all_changes(before.lots, (_, was, now) => {
      was is none or was?.harvest == now?.harvest
    })

    kept_harvest_is_fixed = tx.keeps_rule("a lot keeps its harvest for good", harvest_is_fixed)
    proved require kept_harvest_is_fixed

    // A sender who could mark a lot as refused would be giving the recipient's word for them.
    refusals_are_allowed = lots.all_changes(before.lots, (_, was, now) => {
      lot = now else return true
      if not lot.refused { return true }
      stock.is_refusal(was, now)
        and (lot.recipient == tx.user_id or (is_official and after.is_recalled_lot(lot)))
    })

    kept_refusals_are_allowed = tx.keeps_rule(
      "only its recipient, or in a recall an official, refuses a lot, which moves nothing",
      refusals_are_allowed,
    )
    proved require kept_refusals_are_allowed

    only_holder = lots.all_changes(before.lots, (_, was, now) => may_change(tx.user_id, was, now))
    kept_only_holder =
      tx.keeps_rule("only its holder changes a lot, but for a receipt or a refusal", only_holder)
    proved require kept_only_holder

    gone_is_final = lots.all_old_rows(before.lots, lot => lot.status is :held | :in_transit)
    kept_gone_is_final =
      tx.keeps_rule("a lot that's sold or destroyed never changes", gone_is_final)
    proved require kept_gone_is_final

    shipments_stay_whole = lots.all_changes(before.lots, (_, was, now) => {
      was?.status != :in_transit
        or stock.is_refusal(was, now)
        or (now?.status == :held and now?.count == was?.count)
    })

    kept_shipments_stay_whole = tx.keeps_rule(
      "a lot in transit is only received, refused or taken back",
      shipments_stay_whole,
    )
    proved require kept_shipments_stay_whole

    sent_to_dealers = lots.all_changes(before.lots, (_, was, now) => {
      recipient = now?.recipient else return true
      if stock.is_refusal(was, now) { return true }  // It sends nothing.
      (accounts.get(recipient)?.trade == :dealer and now?.holder != recipient)
        or (now is some(lot) and after.is_recalled_lot(lot))  // The next rule says where it may go.
    })

    kept_sent_to_dealers = tx.keeps_rule("a lot goes only to another dealer", sent_to_dealers)
    proved require kept_sent_to_dealers

    recalled_stay_put = lots.all_changes(before.lots, (id, was, now) => {
      lot = now else return true
      lot.status is :held | :destroyed
        or stock.is_refusal(was, now)
        or (harvests.get(lot.harvest) is some(harvest) and not after.is_recalled(harvest))
        or is_return(before, id, lot)
    })

    kept_recalled_stay_put =
      tx.keeps_rule("recalled oysters aren't forwarded or sold", recalled_stay_put)
    proved require kept_recalled_stay_put

    // A report names a lot's holder and its recipient. Anyone who may have recalled oysters stays
    // one or the other, unless they or an official have said that they don't have them.
    recipients_stay_named = lots.all_changes(before.lots, (_, was, now) => {
      lot = was else return true
      recipient = lot.recipient else return true
      now?.recipient == recipient
        or now?.holder == recipient
        or (lot.refused and now?.holder == lot.holder and tx.user_id == lot.holder)
        or (harvests.get(lot.harvest) is some(harvest) and not after.is_recalled(harvest))
    })

    kept_recipients_stay_named =
      tx.keeps_rule("a recalled shipment comes back only once it's refused", recipients_stay_named)
    proved require kept_recipients_stay_named

    closures_stay = closures.all_changes(before.closures, (id, was, now) => {
      changed = now else return false
      closure = was else return is_official
      if changed.is_withdrawn() { return is_official and not after.recalls_alone(id, closure) }
      is_official and not after.would_release(closure, changed)
    })

    kept_closures_stay =
      tx.keeps_rule("only an official closes an area, and what's recalled stays so", closures_stay)
    proved require kept_closures_stay

    closures_are_true = closures.all_changes(before.closures, (_, was, now) => {
      closure = now else return true
      is_new_end = closure.last_day != was?.last_day
      if is_new_end and closure.last_day is some(last_day) and last_day < closure.first_day {
        return false
      }

      if was is some(earlier) {
        return closure
          == Closure { ..earlier, last_day: closure.last_day, withdrawal: closure.withdrawal }
      }

      areas.has(closure.area)
        and stock.has_come(closure.first_day, tx.now)
        and closure.official == tx.user_id
        and closure.declared_at == tx.now
    })

    kept_closures_are_true =
      tx.keeps_rule("a closure makes sense, and is only ended or withdrawn", closures_are_true)
    proved require kept_closures_are_true

    withdrawals_are_true = closures.all_changes(before.closures, (_, was, now) => {
      if was?.withdrawal is not none { return false }
      if now?.withdrawal is none { return true }
      withdrawal = Withdrawal { official: tx.user_id, at: tx.now }
      was is some(closure) and now == Closure { ..closure, withdrawal }
    })

    kept_withdrawals_are_true =
      tx.keeps_rule("a withdrawal says who made it and when, and is final", withdrawals_are_true)
    proved require kept_withdrawals_are_true

    // So it leaves every other closure's report and progress as they were.
    withdrawals_are_alone = closures.all_changes(before.closures, (id, _, now) => {
      if now?.withdrawal is none { return true }
      closures.all_changes(before.closures, (changed_id, _, _) => changed_id == id)
        and accounts.all_changes(before.accounts, (_, _, _) => false)
        and harvests.all_changes(before.harvests, (_, _, _) => false)
        and lots.all_changes(before.lots, (_, _, _) => false)
        and acknowledgements.all_changes(before.acknowledgements, (_, _, _) => false)
    })

    kept_withdrawals_are_alone =
      tx.keeps_rule("a withdrawal changes nothing but its closure", withdrawals_are_alone)
    proved require kept_withdrawals_are_alone

    // The rules above are meant to add up to this, and it would notice a gap between them.
    if not tx.skips_proof {
      proved require contains_recalls(before, after)
    }

    is_recorded = lots.all_changes(before.lots, (_, _, now) => {
      now is some(lot) and trail.count_under(lot.harvest) > before.trail.count_under(lot.harvest)
    })

    kept_is_recorded = tx.keeps_rule("a change to a lot adds to its harvest's trail", is_recorded)
    proved require kept_is_recorded

    trail_is_fixed =
      trail.all_changes(before.trail, (_, was, now) => was is none and now?.account == tx.user_id)
    kept_trail_is_fixed =
      tx.keeps_rule("a step names who took it, and never changes", trail_is_fixed)
    proved require kept_trail_is_fixed

    steps_are_true = trail.all_changes(before.trail, (key, _, now) => {
      now is some(step) and step.at == tx.now and is_true_step(before, after, key.0, step)
    })

    kept_steps_are_true = tx.keeps_rule("a step says what happened, and when", steps_are_true)
    proved require kept_steps_are_true

    one_step_each = lots.all_changes(before.lots, (id, _, _) => {
      trail.total_change(before.trail, step => Int(step.names(id))) == 1
    })

    kept_one_step_each = tx.keeps_rule("one new step names each lot that changes", one_step_each)
    proved require kept_one_step_each

    own_word = acknowledgements.all_changes(before.acknowledgements, (key, was, now) => {
      given = now else return true
      was is none
        and closures.get(key.0)?.is_withdrawn() == false
        and key.1 == tx.user_id
        and not is_official
        and given.at == tx.now
    })

    kept_own_word = tx.keeps_rule("only the account itself acknowledges, and says when", own_word)
    proved require kept_own_word

    steps_lapse = trail.all_changes(before.trail, (key, _, now) => {
      step = now else return true
      account = step.lapses_for() else return true
      harvests.get(key.0) is some(harvest)
        and after.closures_covering(harvest).all(id => not acknowledgements.has((id, account)))
    })

    kept_steps_lapse = tx.keeps_rule("a tag or a return lapses acknowledgements", steps_lapse)
    proved require kept_steps_lapse

    extensions_lapse = closures.all_changes(before.closures, (id, was, now) => {
      not stock.is_extension(was, now) or acknowledgements.count_under(id) == 0
    })

    kept_extensions_lapse =
      tx.keeps_rule("a later last day lapses acknowledgements", extensions_lapse)
    proved require kept_extensions_lapse

    others_stand = acknowledgements.all_changes(before.acknowledgements, (key, _, now) => {
      now is not none or has_cause_to_lapse(before, after, key.0, key.1)
    })

    kept_others_stand = tx.keeps_rule("nothing else lapses an acknowledgement", others_stand)
    proved require kept_others_stand

    // A request may break this rule, so it has a message, and the client gets that with a 409.
    steps_today = trail.count_by(it => it.account_and_day, (tx.user_id, time.date(tx.now)))
    are_exempt =
      trail.all_changes(before.trail, (_, _, now) => now is some(step) and is_exempt(step))
    tx.guard_rule(
      "an account takes a limited number of steps a day",
      are_exempt or steps_today <= max_daily_steps,
      message: "This account has recorded as much as it may today.",
    )
  }
}

// Whether an account's token was replaced, where none stands for no account.
fn has_new_token(was: Account?, now: Account?) -> Bool {
  was is some(account) and now is some(changed) and changed.token_hash != account.token_hash
}

// Whether a change did something that lapses this account's acknowledgement of this closure.
fn has_cause_to_lapse(before: State, after: State, closure_id: Str, account: Str) -> Bool {
  closure = after.closures.get(closure_id) else return false
  if stock.is_extension(before.closures.get(closure_id), closure) { return true }
  are_steps_unrelated = after.trail.all_changes(before.trail, (key, _, now) => {
    (some(step), some(harvest)) = (now, after.harvests.get(key.0)) else return true
    step.lapses_for() != account or not closure.covers(harvest)
  })

  not are_steps_unrelated
}

// The daily limit never stops a step that a recall needs. These can't fill the server, since a
// shipment allows just two and a lot one, and making either of those is limited.
fn is_exempt(step: Step) -> Bool {
  match step.action {
    :received | :refused | :taken_back => true
    :destroyed => step.cut_from is none
    :tagged | :split | :forwarded | :returned | :sold => false
  }
}

// Whether `user` may be the one who turns `was` into `now`, where none stands for no lot.
fn may_change(user: Str, was: Lot?, now: Lot?) -> Bool {
  after = now else return false
  before = was else return after.holder == user
  if stock.is_refusal(was, now) { return true }  // Another rule says who may refuse.
  is_receipt = before.recipient == user and after.status is :held and after.count == before.count
  after.holder == user and (before.holder == user or is_receipt)
}

// Whether `now` is all of a lot that was in stock, on its way to its supplier.
fn is_return(before: State, id: Str, now: Lot) -> Bool {
  was = before.lots.get(id) else return false
  supplier = supply.supplier_of(before.trail, id) else return false
  was.status is :held and now == Lot { ..was, status: :in_transit, recipient: supplier }
}

// Whether `step` belongs in this harvest's trail, and says what a change did to the lots it names.
fn is_true_step(before: State, after: State, harvest_id: Str, step: Step) -> Bool {
  lot = after.lots.get(step.lot) else return false
  if lot.harvest != harvest_id or not step.describes(before.lots.get(step.lot), lot) {
    return false
  }

  // A shipment is a return just if it's recalled as it leaves.
  if step.to is not none and (step.action is :returned) != after.is_recalled_lot(lot) {
    return false
  }

  source = step.cut_from else return true
  before.lots.get(source) is some(whole)
    and after.lots.get(source) is some(rest)
    and whole.is_cut_into(lot, rest)
}
