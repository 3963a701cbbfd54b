// Works out where every oyster of some harvests is now.
part report_terms

import json { Json }
import server/http
import ./accounts { AccountJson }
import ./lots { HarvestJson }
import ./state { State }
import ./stock { Closure, Lot, Status }

// A report is never cut short or sent in pages, so its routes get more time and memory than others.
pub const limits = http.Options { time_limit: 120s, cpu: 10s, memory: 4 << 30 }

pub data Report is Json {
  totals: Tally,
  harvests: List<HarvestTally>,
  holders: List<Party>,
  recipients: List<Party>,
  sellers: List<Party>,
}

// `tagged` comes from the tags and the rest from the lots, so a reader can check that they agree.
pub data Tally is Json { tagged: Int, held: Int, in_transit: Int, sold: Int, destroyed: Int }

pub data HarvestTally is Json { harvest: HarvestJson, totals: Tally }

// Someone to contact, with the lots to ask about and how many oysters are in them.
pub data Party is Json { account: AccountJson, count: Int, lots: List<Line> }

pub data Line is Json {
  id: Text,
  harvest: Text,
  count: Int,
  status: Status,
  holder: Text,
  recipient: Text?,
}

pub fn on_closure(state: State, closure: Closure) -> Report {
  // It has each recalled harvest once, and no others.
  claim every id: Text {
    result.harvests.any(each => each.harvest.id == id) == recalls(state, closure, id)
  }

  claim result.harvests.all_distinct(each => each.harvest.id)

  // Whoever holds a recalled lot is named, along with that lot, and so is any dealer that it's on
  // its way to, and whoever sold one.
  claim every id: Text {
    if state.lots.row(id) is some(lot) and recalls(state, closure, lot.harvest) {
      is_named(result, id, lot)
    }
  }

  // Nobody is named for anything else.
  claim every party in result.holders + result.recipients + result.sellers {
    every line in party.lots {
      is_saved(state, line) and recalls(state, closure, line.harvest)
    }
  }

  claim has_each_in_their_part(result)

  // Each list has a person once, with their contact, each of their lots once, and those lots' sum.
  claim is_roll(state, result.holders)
  claim is_roll(state, result.recipients)
  claim is_roll(state, result.sellers)

  // Each lot is counted once, under its own status, so the totals add up to what was tagged.
  claim every each in result.harvests { is_tally_of(state, each.harvest.id, each.totals) }
  claim is_total_of(result.harvests, result.totals)
  claim if state.is_balanced() { adds_up(result.totals) }

  // The people's counts agree with those totals.
  claim people_add_up(result)

  on_harvests(state, state.recalled_by(closure))
}

pub fn on_harvests(state: State, harvest_ids: [Text]) -> Report {
  proved require harvest_ids.all_distinct(id => id)
  claim result.harvests.map(each => each.harvest.id) == harvest_ids
  claim every id: Text {
    if state.lots.row(id) is some(lot) and harvest_ids.has(lot.harvest) {
      is_named(result, id, lot)
    }
  }

  claim every party in result.holders + result.recipients + result.sellers {
    every line in party.lots { is_saved(state, line) and harvest_ids.has(line.harvest) }
  }

  claim has_each_in_their_part(result)
  claim is_roll(state, result.holders)
  claim is_roll(state, result.recipients)
  claim is_roll(state, result.sellers)
  claim every each in result.harvests { is_tally_of(state, each.harvest.id, each.totals) }
  claim is_total_of(result.harvests, result.totals)
  claim if state.is_balanced() { adds_up(result.totals) }
  claim people_add_up(result)

  var lines = List<Line>(), harvests = List<HarvestTally>()
  for done, id in harvest_ids {
    invariant are_lots_of(state, harvest_ids[..done], lines)
    invariant lines.all_distinct(line => line.id)
    invariant counted(lines, :held) == harvests.sum(each => each.totals.held)
    invariant counted(lines, :in_transit) == harvests.sum(each => each.totals.in_transit)
    invariant counted(lines, :sold) == harvests.sum(each => each.totals.sold)
    invariant if state.is_balanced() {
      every each in harvests { adds_up(each.totals) }
    }

    harvest = state.harvests.get(id) else panic("the ids are of saved harvests")
    own_lines = lines_of(state, id)
    totals = tally(harvest.count, own_lines)
    proof statuses_cover(state.lots.entries(), id)
    harvests.push(HarvestTally { harvest: lots.show_harvest(id, harvest), totals })
    lines.append(own_lines)
  }

  Report {
    totals: total(harvests),
    harvests,
    holders: parties(state, lines, :holder),
    recipients: parties(state, lines, :recipient),
    sellers: parties(state, lines, :seller),
  }
}

fn lines_of(state: State, harvest_id: Str) -> List<Line> {
  claim every line in result { is_saved(state, line) and line.harvest == harvest_id }
  claim result.all_distinct(line => line.id)
  claim every id: Text {
    if state.lots.row(id) is some(lot) and lot.harvest == harvest_id {
      result.has(line_for(id, lot))
    }
  }

  claim every status: Status {
    result.sum(line => if line.status == status { line.count } else { 0 })
      == oysters(state.lots.entries(), harvest_id, status)
  }

  rows = state.lots.all_with_key(it => it.harvest, harvest_id).to_list()
  spec wanted = state.lots.entries().filter(((_, lot)) => lot.harvest == harvest_id)
  prove rows.all_distinct(row => row.0)
  prove wanted.all_distinct(row => row.0)
  prove every row in rows { wanted.has(row) }
  prove every row in wanted { rows.has(row) }
  proof same_rows_in_any_order(rows, wanted)
  rows.map(((id, lot)) => line_for(id, lot))
}

fn line_for(id: Str, lot: Lot) -> Line {
  Lot { harvest, count, status, holder, recipient } = lot
  Line { id, harvest, count, status, holder, recipient }
}

fn tally(tagged: Int, lines: [Line]) -> Tally {
  Tally {
    tagged,
    held: count_with(lines, :held),
    in_transit: count_with(lines, :in_transit),
    sold: count_with(lines, :sold),
    destroyed: count_with(lines, :destroyed),
  }
}

fn total(harvests: [HarvestTally]) -> Tally {
  claim is_total_of(harvests, result)
  claim if every each in harvests { adds_up(each.totals) } { adds_up(result) }

  Tally {
    tagged: harvests.sum(each => each.totals.tagged),
    held: harvests.sum(each => each.totals.held),
    in_transit: harvests.sum(each => each.totals.in_transit),
    sold: harvests.sum(each => each.totals.sold),
    destroyed: harvests.sum(each => each.totals.destroyed),
  }
}

fn count_with(lines: [Line], status: Status) -> Int {
  lines.sum(line => if line.status == status { line.count } else { 0 })
}

// Why someone is in a report. A lot in transit may be at either end, so both are named.
type Part = holder | recipient | seller

fn Line.party(self, part: Part) -> Text? {
  match part {
    :holder => if @status is :held | :in_transit { @holder } else { none }
    :recipient => @recipient
    :seller => if @status is :sold { @holder } else { none }
  }
}

fn parties(state: State, lines: [Line], part: Part) -> List<Party> {
  claim every line in lines {
    if line.party(part) is some(id) { names(result, id, line) }
  }

  claim every party in result {
    party.lots.size > 0
      and every line in party.lots { lines.has(line) and line.party(part) == party.account.id }
  }

  claim if lines.all_distinct(line => line.id) { is_roll(state, result) }
  claim result.sum(party => party.count)
    == lines.sum(line => if line.party(part) is none { 0 } else { line.count })

  var groups = Map<Text, List<Line>>()
  for done, line in lines {
    invariant every earlier in lines[..done] {
      if earlier.party(part) is some(id) { groups.get(id) is some(group) and group.has(earlier) }
    }

    invariant every id, group in groups {
      group.size > 0 and every each in group { lines.has(each) and each.party(part) == id }
    }

    invariant every id, group in groups {
      group == lines[..done].filter(each => each.party(part) == id)
    }

    invariant groups.entry_list().sum(entry => entry.value.sum(each => each.count))
      == lines[..done].sum(each => if each.party(part) is none { 0 } else { each.count })

    if line.party(part) is some(id) { groups.get_or_insert(id, []).push(line) }
  }

  groups.map((id, own_lines) => {
    account = state.accounts.get(id) else panic("an account is never removed")
    count = own_lines.sum(line => line.count)
    Party { account: accounts.show(id, account), count, lots: own_lines }
  })
}
