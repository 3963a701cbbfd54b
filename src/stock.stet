// Harvests, the lots that they're divided into, and the closures that recall them.
import time { Date }

pub type Count = Int where 1 <= it <= 1_000_000_000

// What a grower's tag says. It never changes.
pub data Harvest { grower: Text, area: Text, date: Date, count: Count }

pub type Status = held | in_transit | sold | destroyed

// Some oysters of one harvest that are all in the same place. Every oyster is in exactly one lot.
//
// A lot names its harvest itself, and not through the lot that it was split from, so finding it
// takes no longer and is no less sure however often it's split.
//
// `holder` is who answers for it. That's the sender while it's in transit to `recipient`, and
// whoever sold or destroyed it afterward.
//
// `refused` is the word of the recipient, or of an official, that the recipient doesn't have it or
// has sent it back. It lasts only as long as that shipment.
pub data Lot {
  harvest: Text,
  count: Count,
  holder: Text,
  status: Status = :held,
  recipient: Text? = none,
  refused: Bool = false,
}
  where (status is :in_transit) == (recipient is not none)
    and (status is :in_transit or not refused)

// For claims only. The code that decides who sees a lot doesn't share it, so they'd notice a slip.
pub spec fn is_party(account: Str, lot: Lot) -> Bool {
  lot.holder == account or lot.recipient == account
}

// Whether `now` is `was` with a refusal and no other change, where none stands for no lot.
pub fn is_refusal(was: Lot?, now: Lot?) -> Bool {
  now is some(lot) and lot.refused and was == Lot { ..lot, refused: false }
}

pub type Action =
  | tagged
  | split
  | forwarded
  | received
  | refused
  | taken_back
  | sold
  | destroyed
  | returned

// One step in a harvest's trail. `cut_from` is the lot that `lot` was part of until this step, and
// `to` is whoever it was forwarded or returned to.
pub data Step {
  at: Moment,
  account: Text,
  action: Action,
  lot: Text,
  count: Count,
  cut_from: Text?,
  to: Text?,
}

pub fn Step.names(self, lot_id: Str) -> Bool { @lot == lot_id or @cut_from == lot_id }

// Whose acknowledgements this step lapses, of the closures that cover its harvest.
pub fn Step.lapses_for(self) -> Text? {
  match @action {
    :tagged => @account
    :returned => @to
    :split | :forwarded | :received | :refused | :taken_back | :sold | :destroyed => none
  }
}

// Whether this step says how its lot went from `was` to `now`, where none stands for no lot.
pub fn Step.describes(self, was: Lot?, now: Lot) -> Bool {
  sent_to = if @action is :forwarded | :returned { now.recipient } else { none }
  if @count != now.count or @to != sent_to { return false }

  is_piece = @cut_from is not none and was is none
  is_whole = @cut_from is none and was?.count == now.count
  is_from_stock = is_piece or (is_whole and was?.status == :held)
  has_arrived = is_whole and was?.status == :in_transit and now.status is :held
  match @action {
    :tagged => @cut_from is none and was is none and now.status is :held
    :split => is_piece and now.status is :held
    :forwarded | :returned => is_from_stock and now.status is :in_transit
    :received => has_arrived and was?.recipient == now.holder
    :refused => is_whole and is_refusal(was, now)
    :taken_back => has_arrived and was?.holder == now.holder
    :sold => is_from_stock and now.status is :sold
    :destroyed => is_from_stock and now.status is :destroyed
  }
}

// Whether `rest` is what's left in stock once `piece` is cut from this lot.
pub fn Lot.is_cut_into(self, piece: Lot, rest: Lot) -> Bool {
  @status is :held
    and rest == Lot { ..self, count: rest.count }
    and piece.harvest == @harvest
    and piece.count + rest.count == @count
}

pub type Reason = Text where it.char_count() <= 2_000, "must have at most 2,000 characters"

// An official's word that a closure was declared by mistake.
pub data Withdrawal { official: Text, at: Moment }

// Declares an area's oysters unsafe. With no last day, the area is closed until further notice.
pub data Closure {
  area: Text,
  first_day: Date,
  last_day: Date?,
  reason: Reason,
  official: Text,
  declared_at: Moment,
  withdrawal: Withdrawal? = none,
}

pub fn Closure.is_withdrawn(self) -> Bool { @withdrawal is not none }

// Both the first day and the last are part of the closure. A withdrawn one covers nothing.
pub fn Closure.covers(self, harvest: Harvest) -> Bool {
  // The rules and the report all rest on this function, so only these would notice a slip in it.
  claim if harvest.area != @area or @withdrawal is not none { not result }
  claim if harvest.area == @area and @withdrawal is none {
    result == (@first_day <= harvest.date <= (@last_day else harvest.date))
  }

  if @is_withdrawn() { return false }
  if @last_day is some(last_day) and harvest.date > last_day { return false }
  harvest.area == @area and harvest.date >= @first_day
}

// Whether a closure's last day has moved later. Setting one where there was none doesn't count.
pub fn is_extension(was: Closure?, now: Closure?) -> Bool {
  was?.last_day is some(earlier) and now?.last_day is some(later) and earlier < later
}

const latest_date = Date { year: 9999, month: 12, day: 31 }

// The numbers of the first day that it covers and the last. If it's withdrawn, that range is empty.
pub fn Closure.days(self) -> (Int, Int) {
  first = @first_day.day_number()
  (first, if @is_withdrawn() { first - 1 } else { (@last_day else latest_date).day_number() })
}

// Dates are local to the waters, whose time zone isn't known, so a date has come once it's that day
// anywhere. The first zone is 14 hours ahead of UTC.
pub fn has_come(date: Date, now: Moment) -> Bool { date <= time.date(now + 14h) }

pub const max_tag_age_days = 21

// Whether a new tag may have a date this early. An older one is likely to be a slip, which would
// keep the harvest out of its recall.
pub fn is_recent(date: Date, now: Moment) -> Bool {
  time.date(now).day_number() - date.day_number() <= max_tag_age_days
}
