import ./clock { at }

fn showers_at(time: Int, mats: [Path]) -> Festival {
  var festival = Festival(:showers, 1)
  festival.lay_mats(mats)
  festival.run_until(time)
  festival
}

test "mats that stay where they are aren't lifted or laid" {
  festival = showers_at(0, [:tent_row, :the_dip])
  proposal = Proposal(festival, Layout([:pine_trail, :tent_row]))
  expect proposal.lifted == [Path.the_dip] and proposal.laid == [Path.pine_trail]
  expect proposal.is_a_move() and proposal.drawbacks.is_empty()
  expect not Proposal(festival, Layout([:the_dip, :tent_row])).is_a_move()
  expect Proposal(festival, Layout([])).is_a_move()
}

test "a move owns up to what it would cut off, and to a truck that would stay cut off" {
  festival = showers_at(at(15, 15), [:left_field, :hedge_side])
  proposal = Proposal(festival, Layout([]))
  expect proposal.drawbacks.has(:area_flagged(:main_stage, :cut_off))
  expect proposal.drawbacks.has(:truck_cut_off)
  expect Proposal(proposal.after, Layout([:tent_row])).drawbacks == [Drawback.truck_still_cut_off]
}

test "an area whose nearest toilet would be over 150 m away is a drawback too" {
  festival = showers_at(at(15, 15), [:left_field, :hedge_side])
  expect Proposal(festival, Layout([:the_dip, :hedge_side])).drawbacks
    == [Drawback.area_flagged(:main_stage, :far)]
}

test "a visit is said to end just when it then does, for mud or for those who need the unit" {
  set_time_limit(120s)
  var festival = Festival(:washout, 1), called_off = 0, turned_back = 0
  festival.lay_mats([:tent_row, :badger_ride, :hedge_side])
  while not festival.is_over() {
    if festival.now % 180 == 0 { _ = festival.send_truck(:glade, :emergency) }
    festival.run_until(festival.now + 3)
    visit = festival.dispatch.visit else continue
    proposal = Proposal(festival, Layout([]))
    var later = copy proposal.after
    later.tick()
    events = later.diary.entries[festival.diary.entries.size..].map(entry => entry.event)
    is_called_off = proposal.after.dispatch.visit is none
    is_turned_back = events.has(:turned_back(visit.unit))
    expect proposal.drawbacks.has(:visit_ends(visit.unit)) == (is_called_off or is_turned_back)
    called_off += Int(is_called_off)
    turned_back += Int(is_turned_back)
  }

  expect called_off > 0 and turned_back > 0
}
