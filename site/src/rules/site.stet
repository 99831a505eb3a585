// The festival's site: its places, the paths between them, its areas and its toilets.

// The map is drawn at two points to the metre, with y pointing down.
pub table Place | x: F64 | y: F64 {
  main_stage    | 200.0  | 195.0
  stage_left    | 80.0   | 255.0
  stage_right   | 330.0  | 140.0
  old_oak       | 320.0  | 295.0
  mill          | 440.0  | 185.0
  big_top       | 560.0  | 170.0
  hilltop       | 675.0  | 115.0
  wood_gate     | 750.0  | 235.0
  woodland      | 865.0  | 175.0
  glade         | 930.0  | 290.0
  food_village  | 500.0  | 365.0
  cider_bar     | 600.0  | 295.0
  kitchens      | 410.0  | 445.0
  ford          | 720.0  | 375.0
  campsite      | 820.0  | 505.0
  camp_north    | 875.0  | 405.0
  camp_west     | 675.0  | 540.0
  front_gate    | 165.0  | 505.0
  welfare       | 120.0  | 395.0
  market        | 290.0  | 540.0
  yard          | 490.0  | 590.0
}

// A track is hard and wide. A boardwalk is hard too, but it and a trail are too narrow for the
// truck.
pub type Surface = track | boardwalk | grass | trail | steps

pub type Metres = Int where 1 <= it <= 1000

// Softness is how quickly rain turns a path to mud.
pub table Path | label: Str | from: Place | to: Place | metres: Metres | surface: Surface
    | softness: Size {
  market_road    | "Market Road"    | :yard         | :market       | 105 | :track     | 0
  gate_road      | "Gate Road"      | :market       | :front_gate   | 65  | :track     | 0
  welfare_road   | "Welfare Road"   | :front_gate   | :welfare      | 60  | :track     | 0
  yard_road      | "Yard Road"      | :yard         | :kitchens     | 85  | :track     | 0
  high_street    | "High Street"    | :kitchens     | :food_village | 60  | :track     | 0
  cider_street   | "Cider Street"   | :food_village | :cider_bar    | 60  | :track     | 0
  oak_road       | "Oak Road"       | :kitchens     | :old_oak      | 85  | :track     | 0
  camp_road      | "Camp Road"      | :yard         | :camp_west    | 95  | :track     | 0
  wood_road      | "Wood Road"      | :cider_bar    | :wood_gate    | 80  | :track     | 0
  long_boardwalk | "Long Boardwalk" | :welfare      | :old_oak      | 110 | :boardwalk | 0
  oak_steps      | "Oak Steps"      | :old_oak      | :food_village | 95  | :steps     | 0
  terrace_steps  | "Terrace Steps"  | :big_top      | :cider_bar    | 65  | :steps     | 0
  fern_steps     | "Fern Steps"     | :wood_gate    | :woodland     | 65  | :steps     | 0
  hedge_side     | "Hedge Side"     | :welfare      | :stage_left   | 75  | :grass     | 6
  left_field     | "Left Field"     | :stage_left   | :main_stage   | 65  | :grass     | 4
  right_field    | "Right Field"    | :main_stage   | :stage_right  | 70  | :grass     | 7
  the_dip        | "The Dip"        | :main_stage   | :old_oak      | 80  | :grass     | 10
  oak_ride       | "Oak Ride"       | :old_oak      | :stage_right  | 80  | :grass     | 3
  mill_lane      | "Mill Lane"      | :stage_right  | :mill         | 60  | :grass     | 3
  mill_meadow    | "Mill Meadow"    | :mill         | :big_top      | 60  | :grass     | 8
  circus_walk    | "Circus Walk"    | :big_top      | :hilltop      | 65  | :grass     | 4
  hill_ride      | "Hill Ride"      | :hilltop      | :wood_gate    | 70  | :grass     | 3
  badger_ride    | "Badger Ride"    | :wood_gate    | :glade        | 95  | :grass     | 7
  brook_side     | "Brook Side"     | :glade        | :camp_north   | 65  | :grass     | 5
  ford_lane      | "Ford Lane"      | :cider_bar    | :ford         | 70  | :grass     | 5
  water_meadow   | "Water Meadow"   | :ford         | :camp_north   | 80  | :grass     | 10
  willow_walk    | "Willow Walk"    | :ford         | :camp_west    | 85  | :grass     | 8
  tent_row       | "Tent Row"       | :camp_north   | :campsite     | 55  | :grass     | 6
  camp_green     | "Camp Green"     | :campsite     | :camp_west    | 75  | :grass     | 3
  stall_row      | "Stall Row"      | :market       | :kitchens     | 75  | :trail     | 5
  mill_trail     | "Mill Trail"     | :mill         | :food_village | 95  | :trail     | 4
  pine_trail     | "Pine Trail"     | :hilltop      | :woodland     | 100 | :trail     | 9
  lantern_trail  | "Lantern Trail"  | :woodland     | :glade        | 65  | :trail     | 6
}

pub fn Path.touches(self, place: Place) -> Bool { @from == place or @to == place }

// Where this path leads to from one of its ends.
pub fn Path.beyond(self, place: Place) -> Place {
  if @from == place { @to } else { @from }
}

// An area's distances are measured from its place, which is where wheelchair users gather.
pub table Area | label: Str     | place: Place {
  main_stage   | "Main Stage"   | :main_stage
  big_top      | "Big Top"      | :big_top
  woodland     | "Woodland"     | :woodland
  front_gate   | "Front Gate"   | :front_gate
  food_village | "Food Village" | :food_village
  campsite     | "Campsite"     | :campsite
}

// A unit is one accessible toilet. People from any area may use it.
pub table Unit | letter: Str | label: Str    | place: Place | area: Area {
  stage_left   | "A"         | "Stage Left"  | :stage_left  | :main_stage
  stage_right  | "B"         | "Stage Right" | :stage_right | :main_stage
  hilltop      | "C"         | "Hilltop"     | :hilltop     | :big_top
  glade        | "D"         | "Glade"       | :glade       | :woodland
  welfare      | "E"         | "Welfare"     | :welfare     | :front_gate
  market       | "F"         | "Market"      | :market      | :front_gate
  kitchens     | "G"         | "Kitchens"    | :kitchens    | :food_village
  cider_bar    | "H"         | "Cider Bar"   | :cider_bar   | :food_village
  camp_west    | "J"         | "Camp West"   | :camp_west   | :campsite
  camp_north   | "K"         | "Camp North"  | :camp_north  | :campsite
}
