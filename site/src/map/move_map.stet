// A small, plain map of the site, which marks the paths that a move would lift and lay.
import icons { Icon }
import ../rules/site { Area, Path, Unit }
import ../sim/proposal { Proposal }
import ./geometry { Point, middle, moved_to, outline, point_of }

table Mark | label: Str | icon: icons.Drawing {
  lift     | "Lift"     | icons.minus
  lay      | "Lay"      | icons.plus
}

// Each name goes on the side of its meeting point that has no path.
table name_offset(area: Area) -> Point {
  :main_stage   => Point { x: -30.0, y: -42.0 }
  :big_top      => Point { x: -25.0, y: -34.0 }
  :woodland     => Point { x: 35.0, y: -42.0 }
  :front_gate   => Point { x: -40.0, y: 52.0 }
  :food_village => Point { x: 75.0, y: 55.0 }
  :campsite     => Point { x: 50.0, y: 52.0 }
}

pub view MoveMap(proposal: Proposal) {
  live ground = proposal.after.ground()
  live step_free = Path.all.filter(path => path.surface != :steps)

  <svg viewBox="20 70 980 550" class="move-map" role="img" aria-label="The paths to lift and lay">
    <path
      class="muddy"
      d={outline(@step_free.filter(path => not @ground.is_open(path, :wheelchair)))}
    />
    <path class="open" d={outline(@ground.network(:wheelchair).open)}/>
    <path class="edge" d={outline(@ground.mats)}/>
    <path class="kept" d={outline(@ground.mats.filter(path => not proposal.laid.has(path)))}/>
    for path in proposal.lifted { <Marked path={path} mark={:lift}/> }
    for path in proposal.laid { <Marked path={path} mark={:lay}/> }
    for area in Area.all {
      <g class="meeting" transform={moved_to(point_of(area.place))}>
        <circle r="13"/>
        <text transform={moved_to(name_offset(area))}>{area.label}</text>
      </g>
    }
    for unit in Unit.all {
      <g
        class="toilet"
        class.is-full={not proposal.after.dispatch.facts.working.has(unit)}
        transform={moved_to(point_of(unit.place))}
      >
        <rect x="-19" y="-19" width="38" height="38" rx="8"/>
        <text y="10">{unit.letter}</text>
      </g>
    }
  </svg>
  <p class="key" aria-hidden="true">
    <span class="is-lift">"Lift"</span>
    <span class="is-lay">"Lay"</span>
    <span class="is-kept">"Mats that stay"</span>
    <span class="is-muddy">"Too muddy"</span>
    <span class="is-full">"Full"</span>
  </p>
}

view Marked(path: Path, mark: Mark) {
  <g class="mark is-{mark.name}" data-path={path.name}>
    <title>"{mark.label} {path.label}"</title>
    <path d={outline([path])}/>
    <g transform={moved_to(middle(path))}>
      <circle r="21"/>
      <Icon name={mark.icon} x="-16" y="-16" width="32" height="32"/>
    </g>
  </g>
}
