// The map of the site, drawn in layers from the ground up.
import ../rules/site { Area, Place, Unit }
import ./areas { AreaMarker, WayToToilet }
import ./movers { PumpTruck, Stranded, TruckRoute, Wheelchairs }
import ./trace { TraceCaption, TracedRoute }
import ./units { Cabin }
import ./atmosphere { Crowd, Dusk, Rainfall }
import ./frame { Frame }
import ./geometry { map_height, map_width }
import ./paths { Paths, Signs }
import ./scenery { Scenery }

pub view SiteMap() {
  <Frame class="map">
    <svg viewBox="0 0 {map_width} {map_height}" role="group" aria-label="The festival site">
      <Scenery/>
      <Dusk/>
      <Paths/>
      <Crowd/>
      <TruckRoute/>
      for area in Area.all { <WayToToilet area={area}/> }
      <TracedRoute/>
      <Signs/>
      for area in Area.all { <AreaMarker area={area}/> }
      <Wheelchairs/>
      for unit in Unit.all { <Cabin unit={unit}/> }
      <PumpTruck/>
      for place in Place.all { <Stranded place={place}/> }
    </svg>
  </Frame>
  <Rainfall/>
  <TraceCaption/>
}
