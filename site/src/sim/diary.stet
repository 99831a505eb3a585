// A record of the day, kept by comparing the console's picture with how it last looked.
import ../rules/cleaning { Clean }
import ../rules/cover { Cover }
import ../rules/dispatch { Dispatch, Visit }
import ../rules/facts { Reliance }
import ../rules/site { Area, Place, Unit }
import ./flags { Color, Flag, every_flag }
import ./truck { Truck }
import ./visitors { Visitors }

pub type Event =
  | cover_changed(Area, Cover)
  | filled(Unit)
  | dipped(unit: Unit, estimated_percent: Int, found_percent: Int)
  | emptied(Unit)
  | clean_began(Unit)
  | clean_finished(Unit)
  | clean_cut_short(Unit)
  | called_off(unit: Unit, relying: Reliance)
  | turned_back(Unit)
  | emergency(Unit)
  | people_stranded(count: Int)
  | truck_cut_off
  | truck_freed

// A visit that an order for the truck has ended wasn't called off. The console's picture doesn't
// show who ended it, so the diary has to be told.
pub type Cause = change_on_site | order_for_truck

pub data Entry { time: Int, event: Event }

data Snapshot { percents: List<Int>, working: List<Unit>, visit: Visit?, cleans: List<Clean> }

fn Snapshot.new(dispatch: Dispatch) -> Snapshot {
  Snapshot {
    percents: Unit.all.map(unit => dispatch.facts.percent(unit)),
    working: dispatch.facts.working,
    visit: dispatch.visit,
    cleans: dispatch.cleans,
  }
}

// How a flag last stood, and the number that it got when it last went up.
data SeenFlag { flag: Flag, color: Color?, number: Int = 0 }

pub type Diary {
  pub readonly entries: List<Entry> = [],
  pub readonly flags_raised: Int = 0,
  last: Snapshot,
  flags: List<SeenFlag>,
}

// A day starts with the truck at the yard, and nobody about.
pub fn Diary.new(dispatch: Dispatch) -> Diary {
  flags =
    every_flag.map(flag => SeenFlag { flag, color: flag.color(dispatch, Truck(), Visitors()) })
  Diary { last: Snapshot(dispatch), flags }
}

// Logs the tanks that have filled, and how the visit and the cleans have moved on.
pub fn Diary.note_units(edit self, time: Int, dispatch: Dispatch, truck_at: Place, cause: Cause) {
  claim if cause == :order_for_truck { @call_offs() == old @call_offs() }

  latest = Snapshot(dispatch)
  var events = List<Event>()
  for unit in @last.working {
    invariant not events.any(is_call_off)

    if not latest.working.has(unit) { events.push(:filled(unit)) }
  }

  if @last.visit is some(visit) and latest.visit?.unit != visit.unit {
    if emptying_of(visit, dispatch) is some(event) {
      events.push(event)
    } else if cause == :change_on_site and call_off_of(visit, dispatch, truck_at) is some(event) {
      events.push(event)
    }
  }

  if progress_of(@last, latest) is some(event) { events.push(event) }
  for clean in @last.cleans {
    invariant if cause == :order_for_truck { not events.any(is_call_off) }

    if latest.cleans.has(clean) { continue }
    events.push(
      if time < clean.until { :clean_cut_short(clean.unit) } else { :clean_finished(clean.unit) }
    )
  }

  @entries.append(events.map(event => Entry { time, event }))
  @last = latest
}

// The line for a visit that has ended with the tank empty.
fn emptying_of(visit: Visit, dispatch: Dispatch) -> Event? {
  if not visit.is_pumping or dispatch.facts.gauges[Int(visit.unit)].estimate() > 0 { return none }
  if dispatch.is_cleaning(visit.unit) { :clean_began(visit.unit) } else { :emptied(visit.unit) }
}

// The line for a visit that has ended early, because its unit is needed or mud has closed the way.
fn call_off_of(visit: Visit, dispatch: Dispatch, truck_at: Place) -> Event? {
  if visit.reason == :routine and dispatch.facts.anyone_relying_on(visit.unit) is some(relying) {
    return :called_off(visit.unit, relying)
  }

  if dispatch.facts.can_drive(truck_at, visit.unit) { none } else { :turned_back(visit.unit) }
}

fn progress_of(before: Snapshot, after: Snapshot) -> Event? {
  visit = try after.visit
  if before.visit == visit { return none }
  at = Int(visit.unit)
  was_pumping = before.visit is some(last) and last.unit == visit.unit and last.is_pumping
  if visit.is_pumping and not was_pumping {
    return :dipped(visit.unit, before.percents[at], after.percents[at])
  }

  if visit.reason == :emergency { :emergency(visit.unit) } else { none }
}

spec fn is_call_off(event: Event) -> Bool { event is :called_off(_, _) | :turned_back(_) }

// How many times the log has said that a visit was called off.
pub spec fn Diary.call_offs(self) -> Int { @entries.count(entry => is_call_off(entry.event)) }

// Logs and numbers the flags that have changed. One that stays up isn't counted again, even if its
// words change, but a red flag is a new one in place of an amber one.
pub fn Diary.note_flags(
  edit self,
  time: Int,
  dispatch: Dispatch,
  truck: Truck,
  visitors: Visitors,
) {
  claim @call_offs() == old @call_offs()

  for edit seen in @flags {
    color = seen.flag.color(dispatch, truck, visitors)
    if color == seen.color { continue }
    if change_of(seen.flag, color, dispatch, visitors) is some(event) {
      @entries.push(Entry { time, event })
    }

    if seen.color is none or color == :red {
      @flags_raised += 1
      seen.number = @flags_raised
    }

    seen.color = color
  }
}

// The line for a flag that has just turned this color, or has come down.
fn change_of(flag: Flag, color: Color?, dispatch: Dispatch, visitors: Visitors) -> Event? {
  match flag {
    :area(area) => :cover_changed(area, dispatch.cover(area))
    :stranded(place) => if color is none {
      none
    } else {
      :people_stranded(visitors.stranded_at(place))
    }
    :truck_cut_off => if color is none { :truck_freed } else { :truck_cut_off }
  }
}

// Flags are numbered from 1 as they go up, and get a new number each time. It's 0 for one that the
// diary hasn't seen go up.
pub fn Diary.number_of(self, flag: Flag) -> Int {
  @flags.first_where(seen => seen.flag == flag)?.number else 0
}

// A stretch of time for which an area was flagged.
pub data Outage { from: Int, to: Int, cover: Cover }

pub fn Diary.outages(self, area: Area, now: Int) -> List<Outage> {
  var spells = List<Outage>()
  for entry in @entries {
    :cover_changed(changed, cover) = entry.event else continue
    if changed != area { continue }
    if not spells.is_empty() { spells[spells.size - 1].to = entry.time }
    spells.push(Outage { from: entry.time, to: now, cover })
  }

  spells.filter(spell => spell.cover != :near and spell.from < spell.to)
}

pub fn Diary.time_flagged(self, area: Area, now: Int) -> Int {
  @outages(area, now).sum(outage => outage.to - outage.from)
}
