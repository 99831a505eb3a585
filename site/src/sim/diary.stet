// A record of the day, kept by comparing the console's picture with how it last looked.
import ../rules/cleaning { Clean }
import ../rules/cover { Cover, is_worse }
import ../rules/dispatch { Dispatch, Visit }
import ../rules/facts { Reliance }
import ../rules/site { Area, Place, Unit }
import ./visitors { Visitors }

pub type Event =
  | cover_changed(Area, Cover)
  | filled(Unit)
  | dipped(unit: Unit, estimated_percent: Int, found_percent: Int)
  | emptied(Unit)
  | clean_began(Unit)
  | clean_finished(Unit)
  | clean_cut_short(Unit)
  | called_off(unit: Unit, relying: Reliance)
  | turned_back(Unit)
  | emergency(Unit)
  | people_stranded(count: Int)
  | truck_cut_off
  | truck_freed

// What's flagged apart from areas: people who are stranded at a place, or a truck with no way to
// the yard.
pub type Trouble = stranded(Place) | truck_cut_off

pub type Flag = area(Area) | trouble(Trouble)

pub data Entry { time: Int, event: Event }

data Snapshot { percents: List<Int>, working: List<Unit>, visit: Visit?, cleans: List<Clean> }

fn Snapshot.new(dispatch: Dispatch) -> Snapshot {
  Snapshot {
    percents: Unit.all.map(unit => dispatch.facts.percent(unit)),
    working: dispatch.facts.working,
    visit: dispatch.visit,
    cleans: dispatch.cleans,
  }
}

pub type Diary {
  pub readonly entries: List<Entry> = [],
  pub readonly flags_raised: Int = 0,
  last: Snapshot,
  covers: List<Cover>,
  troubles: List<Trouble> = [],
  flag_numbers: Map<Flag, Int> = Map(),
}

pub fn Diary.new(dispatch: Dispatch) -> Diary {
  Diary { last: Snapshot(dispatch), covers: Area.all.map(area => dispatch.cover(area)) }
}

// The diary has to see the units partway through a tick too. A dip replaces an estimate, and those
// for whom a visit was called off may have gone in by the tick's end. `is_called_away` says that
// the coordinator has just given the truck an order, which can't be told from the console's
// picture.
pub fn Diary.note_units(
  edit self,
  time: Int,
  dispatch: Dispatch,
  truck_at: Place,
  is_called_away: Bool = false,
) {
  claim if is_called_away { @call_offs() == old @call_offs() }

  latest = Snapshot(dispatch)
  var events = List<Event>()
  for unit in @last.working {
    invariant not events.any(is_call_off)

    if not latest.working.has(unit) { events.push(:filled(unit)) }
  }

  if ending_of(@last.visit, dispatch, truck_at, is_called_away) is some(event) {
    events.push(event)
  }

  if progress_of(@last, latest) is some(event) { events.push(event) }
  for clean in @last.cleans {
    invariant if is_called_away { not events.any(is_call_off) }

    if latest.cleans.has(clean) { continue }
    events.push(
      if time < clean.until { :clean_cut_short(clean.unit) } else { :clean_finished(clean.unit) }
    )
  }

  @entries.append(events.map(event => Entry { time, event }))
  @last = latest
}

pub fn Diary.update(
  edit self,
  time: Int,
  dispatch: Dispatch,
  truck_at: Place,
  is_called_away: Bool = false,
) {
  claim if is_called_away { @call_offs() == old @call_offs() }

  @note_units(time, dispatch, truck_at, is_called_away: is_called_away)
  for area in Area.all {
    invariant if is_called_away { @call_offs() == old @call_offs() }

    (before, after) = (@covers[Int(area)], dispatch.cover(area))
    if after != before {
      @entries.push(Entry { time, event: :cover_changed(area, after) })
    }

    if is_worse(after, before) { @raise(:area(area)) }
    @covers[Int(area)] = after
  }
}

// A flag is counted and logged when it goes up, and not again while it stays up.
pub fn Diary.note_troubles(edit self, time: Int, take troubles: List<Trouble>, visitors: Visitors) {
  claim @call_offs() == old @call_offs()

  for trouble in troubles {
    if @troubles.has(trouble) { continue }
    event: Event = match trouble {
      :stranded(place) => :people_stranded(visitors.stranded_at(place))
      :truck_cut_off => :truck_cut_off
    }

    @entries.push(Entry { time, event })
    @raise(:trouble(trouble))
  }

  if @troubles.has(:truck_cut_off) and not troubles.has(:truck_cut_off) {
    @entries.push(Entry { time, event: :truck_freed })
  }

  @troubles = troubles
}

fn Diary.raise(edit self, flag: Flag) {
  @flags_raised += 1
  @flag_numbers[flag] = @flags_raised
}

// Flags are numbered from 1 as they go up, and get a new number each time. It's 0 for one that the
// diary hasn't seen go up.
pub fn Diary.number_of(self, flag: Flag) -> Int { @flag_numbers.get(flag) else 0 }

// Why the last visit has ended, if it has, and if that wasn't the coordinator's own doing.
fn ending_of(
  last_visit: Visit?,
  dispatch: Dispatch,
  truck_at: Place,
  is_called_away: Bool,
) -> Event? {
  visit = try last_visit
  if dispatch.visit?.unit == visit.unit { return none }
  if visit.is_pumping and dispatch.facts.gauges[Int(visit.unit)].estimate() == 0 {
    return if dispatch.is_cleaning(visit.unit) {
      :clean_began(visit.unit)
    } else {
      :emptied(visit.unit)
    }
  }

  if is_called_away { return none }
  if visit.reason == :routine and dispatch.facts.anyone_relying_on(visit.unit) is some(relying) {
    return :called_off(visit.unit, relying)
  }

  if dispatch.facts.can_drive(truck_at, visit.unit) { none } else { :turned_back(visit.unit) }
}

fn progress_of(before: Snapshot, after: Snapshot) -> Event? {
  visit = try after.visit
  if before.visit == visit { return none }
  at = Int(visit.unit)
  was_pumping = before.visit is some(last) and last.unit == visit.unit and last.is_pumping
  if visit.is_pumping and not was_pumping {
    return :dipped(visit.unit, before.percents[at], after.percents[at])
  }

  if visit.reason == :emergency { :emergency(visit.unit) } else { none }
}

spec fn is_call_off(event: Event) -> Bool { event is :called_off(_, _) | :turned_back(_) }

// How many times the log has said that a visit was called off.
pub spec fn Diary.call_offs(self) -> Int { @entries.count(entry => is_call_off(entry.event)) }

// A stretch of time for which an area was flagged.
pub data Outage { from: Int, to: Int, cover: Cover }

pub fn Diary.outages(self, area: Area, now: Int) -> List<Outage> {
  var spells = List<Outage>()
  for entry in @entries {
    :cover_changed(changed, cover) = entry.event else continue
    if changed != area { continue }
    if not spells.is_empty() { spells[spells.size - 1].to = entry.time }
    spells.push(Outage { from: entry.time, to: now, cover })
  }

  spells.filter(spell => spell.cover != :near and spell.from < spell.to)
}

pub fn Diary.time_flagged(self, area: Area, now: Int) -> Int {
  @outages(area, now).sum(outage => outage.to - outage.from)
}
