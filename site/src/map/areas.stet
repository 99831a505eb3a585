// Each area's name, its meeting point, and the way from there to its nearest open toilet.
import icons { Icon }
import ../rules/site { Area }
import ../state
import ../ui/words { nearest_text }
import ./geometry { Point, moved_to, outline, point_of }

table label_point(area: Area) -> Point {
  :main_stage   => Point { x: 195.0, y: 38.0 }
  :big_top      => Point { x: 540.0, y: 24.0 }
  :woodland     => Point { x: 885.0, y: 62.0 }
  :front_gate   => Point { x: 120.0, y: 602.0 }
  :food_village => Point { x: 548.0, y: 474.0 }
  :campsite     => Point { x: 858.0, y: 572.0 }
}

pub view WayToToilet(area: Area) {
  route = state.festival.dispatch.way_to_toilet(area) else return

  <path class="way-to-toilet" data-area={area.name} d={outline(route)}/>
}

pub view AreaMarker(area: Area) {
  live cover = state.festival.dispatch.cover(area)

  <g class="area is-{@cover.name}" data-area={area.name}>
    <g transform={moved_to(point_of(area.place))}>
      if @cover != :near { <circle class="pulse" r="14"/> }
      <circle class="point" r="12"/>
      <Icon
        name={if @cover == :near { icons.map_pin } else { icons.flag }}
        x="-7"
        y="-7"
        width="14"
        height="14"
      />
    </g>
    <g class="label" transform={moved_to(label_point(area))}>
      <rect x="-54" y="-20" width="108" height="40" rx="9"/>
      <text class="name" y="-3">{area.label}</text>
      <text class="nearest" y="13">{nearest_text(state.festival.dispatch.nearest(area))}</text>
    </g>
  </g>
}
