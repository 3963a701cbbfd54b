// The stored data. recalls.stet has the searches over its closures, and rules.stet has the rules
// that every change to it has to follow.
part recalls, rules

import error
import time { Date }
import server/saved_state { Tx }
import server/store
import ./stock { Closure, Harvest, Lot, Step, Withdrawal }
import ./supply

pub const official_role = 1

pub type Name = Text
  where not it.is_blank() and it.char_count() <= 200, "must have 1 to 200 characters"

// A code has only one spelling, so that a closure can't miss a harvest over a capital or a space.
pub type AreaCode = Text
  where 1 <= it.size <= 40 and it.bytes.all(byte => byte is 'A'..='Z' | '0'..='9' | '-'),
    "must be 1 to 40 capital letters, digits or hyphens"

pub data Area { name: Name }

pub type Trade = grower | dealer
pub data Account { trade: Trade, name: Name, contact: Name, token_hash: Text }
pub data AccountIndexes { token_hash: store.Index<Text>, trade: store.Index<Text> }

pub AccountIndexes is store.Indexes<Text, Account> {
  fn add_keys(edit self, _id: Text, account: Account) {
    @token_hash.add_unique(account.token_hash)
    @trade.add(account.trade.name)
  }
}

// The official who replaced a token could act as its account from then on.
pub data TokenReplacement { official: Text, at: Moment }

// It has a day's number, since proofs can't follow a range of dates.
pub data HarvestIndexes { area_and_day: store.Index<(Text, Int)> }

pub HarvestIndexes is store.Indexes<Text, Harvest> {
  fn add_keys(edit self, _id: Text, harvest: Harvest) {
    @area_and_day.add((harvest.area, harvest.date.day_number()))
  }
}

pub data LotIndexes {
  harvest: store.Index<Text>,
  party: store.Index<Text>,
  party_and_status: store.Index<(Text, Text)>,
}

pub LotIndexes is store.Indexes<Text, Lot> {
  fn add_keys(edit self, _id: Text, lot: Lot) {
    @harvest.add(lot.harvest)
    @party.add(lot.holder)
    @party_and_status.add((lot.holder, lot.status.name))
    if lot.recipient is some(recipient) {
      @party.add(recipient)
      @party_and_status.add((recipient, lot.status.name))
    }
  }
}

pub data ClosureIndexes { area: store.Index<Text> }

pub ClosureIndexes is store.Indexes<Text, Closure> {
  fn add_keys(edit self, _id: Text, closure: Closure) { @area.add(closure.area) }
}

// `journey` has the steps that say how a lot reached its holder, by the lot's id.
pub data StepIndexes { account_and_day: store.Index<(Text, Date)>, journey: store.Index<Text> }

pub StepIndexes is store.Indexes<(Text, Text), Step> {
  fn add_keys(edit self, _key: (Text, Text), step: Step) {
    @account_and_day.add((step.account, time.date(step.at)))
    if step.action is :split | :forwarded | :returned | :received { @journey.add(step.lot) }
  }
}

// By harvest, and then by an id that keeps the steps in order.
pub type Trail = store.Table<(Text, Text), Step, store.InMemory, StepIndexes>

// An account's word that it has heard of a closure.
pub data Acknowledgement { at: Moment }

pub type State {
  pub accounts: store.Table<Text, Account, store.InMemory, AccountIndexes> = store.Table(),
  pub areas: store.Table<Text, Area> = store.Table(),  // by code
  pub harvests: store.Table<Text, Harvest, store.InMemory, HarvestIndexes> = store.Table(),
  pub lots: store.Table<Text, Lot, store.InMemory, LotIndexes> = store.Table(),
  pub closures: store.Table<Text, Closure, store.InMemory, ClosureIndexes> = store.Table(),
  pub trail: Trail = store.Table(),

  // By closure, and then by account. One that lapses is removed, so it can never count.
  pub acknowledgements: store.Table<(Text, Text), Acknowledgement> = store.Table(),

  // By account, and then by an id that keeps them in order.
  pub token_replacements: store.Table<(Text, Text), TokenReplacement> = store.Table(),
}

pub State is store.Tables

pub const database = saved_state.Database<State>.new()

pub fn State.harvest_of(self, lot: Lot) -> Harvest {
  claim @harvests.row(lot.harvest) == result

  @harvests.get(lot.harvest) else panic("a lot's harvest is never removed")
}
