// What can be flagged, and whether each flag is up.
import ../rules/advice { is_stranded_between_areas }
import ../rules/dispatch { Dispatch }
import ../rules/site { Area, Place }
import ./truck { Truck }
import ./visitors { Visitors }

// A flag is for an area with no open unit in easy reach, for people whom mud has caught at a place
// between areas, or for a truck with no way to the yard.
pub type Flag = area(Area) | stranded(Place) | truck_cut_off

pub type Color = amber | red

// Flags that change at the same moment are logged and numbered in this order.
pub const every_flag: List<Flag> = Area.all.map(area => Flag.area(area))
  + Place.all.map(place => Flag.stranded(place))
  + [Flag.truck_cut_off]

// This is none while the flag is down.
pub fn Flag.color(self, dispatch: Dispatch, truck: Truck, visitors: Visitors) -> Color? {
  match self {
    :area(area) => match dispatch.cover(area) {
      :near => none
      :far => :amber
      :cut_off => :red
    }
    :stranded(place) => {
      has_people = visitors.stranded_at(place) > 0
      if has_people and is_stranded_between_areas(dispatch, place) { :red } else { none }
    }
    :truck_cut_off => if truck.can_reach_yard(dispatch) { none } else { :amber }
  }
}
