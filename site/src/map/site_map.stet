// The map of the site, drawn in layers from the ground up.
import extra/zoomable { Zoomable }
import ./geometry { map_height, map_width }
import ./paths { Paths }
import ./scenery { Scenery }

pub view SiteMap() {
  <Zoomable label="Site map" class="map" fills most={4.0}>
    <svg viewBox="0 0 {map_width} {map_height}" role="group" aria-label="The festival site">
      <Scenery/>
      <Paths/>
    </svg>
  </Zoomable>
}
