// The paths on the map, with their mud, their mats, and signs on those that are closed.
import icons { Icon }
import ../rules/ground { is_built_for, mud_limit, takes_mats }
import ../rules/site { Path, Place, Surface }
import ../state
import ../ui/orders { is_repeat, toggle_mats }
import ../ui/words { mats_order }
import ./frame { keep_zoom }
import ./geometry { middle, moved_to, outline }

pub view Paths() {
  <g aria-hidden="true">
    for path in Path.all {
      <path class="verge is-{path.surface.name}" d={outline([path])}/>
    }
  </g>
  for path in Path.all { <Way path={path}/> }
  <g aria-hidden="true">
    for place in Place.all {
      <circle class="junction" cx={place.x} cy={place.y} r="9"/>
    }
  </g>
}

view Way(path: Path) {
  live line = outline([path])
  live has_mats = state.festival.ground().mats.has(path)
  live muddiness = min(100, state.festival.ground().mud_on(path) * 100 / mud_limit(:truck))

  <g class="way" data-path={path.name}>
    <path class="surface is-{path.surface.name}" d={@line} style.--muddiness="{@muddiness}%"/>
    if path.surface is :steps | :boardwalk {
      <path class="treads is-{path.surface.name}" d={@line}/>
    }
    if @has_mats {
      <path class="mat-edge" d={@line}/>
      <path class="mats" d={@line}/>
    }
    if takes_mats(path) {
      <Handle path={path}/>
    } else {
      <path
        class="reach"
        d={@line}
        role="img"
        tabindex="0"
        aria-label={path.label}
        data-tip="{path.label}, {path.metres} m. {surface_note(path.surface)}"
      />
    }
  </g>
}

table surface_note(surface: Surface) -> Str {
  :track     => "A hard track, which never closes."
  :boardwalk => "It never closes, but is too narrow for the truck."
  :steps     => "No wheelchair can use these."
  :trail     => "Too narrow for the truck."
  :grass     => "Wide enough for the truck."
}

// A wider stroke over a soft path, which is what takes the clicks.
view Handle(path: Path) {
  live order = mats_order(state.festival.ground(), path)

  <path
    class="reach handle"
    d={outline([path])}
    role="button"
    tabindex="0"
    aria-label="{@order}, {path.metres} m"
    data-tip="{@order}, {path.metres} m. {surface_note(path.surface)}"
    on.pointerdown={keep_zoom()}
    on.click={if not is_repeat(event) { toggle_mats(path) }}
    on.keydown.enter.prevent={toggle_mats(path)}
    on.keydown.space.prevent={toggle_mats(path)}
  />
}

pub view Signs() {
  for path in Path.all { <Sign path={path}/> }
}

view Sign(path: Path) {
  live stops_wheelchairs = not state.festival.ground().is_open(path, :wheelchair)
  live stops_truck =
    is_built_for(:truck, path.surface) and not state.festival.ground().is_open(path, :truck)

  <g class="sign" data-path={path.name} transform={moved_to(middle(path))}>
    if path.surface == :steps {
      <circle class="steps-sign" r="10"/>
      <path class="stair" d="M-6 5H-2V1H2V-3H6"/>
    } else if @stops_truck {
      <Barred x={-11.0} icon={icons.accessibility}/>
      <Barred x={11.0} icon={icons.truck}/>
    } else if @stops_wheelchairs {
      <Barred x={0.0} icon={icons.accessibility}/>
    }
  </g>
}

view Barred(x: F64, icon: icons.Drawing) {
  <g class="barred" transform="translate({x} 0)">
    <circle r="10.5"/>
    <Icon name={icon} x="-7" y="-7" width="14" height="14"/>
    <path class="bar" d="M-7-7 7 7"/>
  </g>
}
