// The parts of the map that never change. None of them affects the simulation.
import ./geometry { Point, moved_to }

const brook = "M1400 330C1100 380 980 335 900 348S790 318 722 374 640 440 612 500 590 600 560 900"

const trees: List<(F64, F64, F64)> = [
  (745.0, 45.0, 24.0), (790.0, 70.0, 27.0), (822.0, 28.0, 22.0), (962.0, 48.0, 28.0),
  (985.0, 105.0, 24.0), (952.0, 150.0, 22.0), (985.0, 200.0, 26.0), (700.0, 22.0, 18.0),
  (915.0, 14.0, 20.0), (840.0, 232.0, 14.0), (990.0, 262.0, 18.0), (818.0, 302.0, 13.0),
  (362.0, 268.0, 22.0), (28.0, 60.0, 24.0), (62.0, 28.0, 18.0), (22.0, 130.0, 16.0),
  (405.0, 52.0, 17.0), (375.0, 30.0, 13.0), (24.0, 350.0, 18.0), (36.0, 455.0, 14.0),
  (655.0, 425.0, 14.0), (752.0, 452.0, 15.0), (236.0, 432.0, 19.0), (270.0, 410.0, 13.0),
]

const tents: List<(F64, F64)> = [
  (905.0, 478.0), (950.0, 452.0), (962.0, 505.0), (918.0, 530.0), (968.0, 560.0),
  (752.0, 585.0), (712.0, 605.0), (965.0, 405.0), (950.0, 612.0),
]

const stalls: List<(F64, F64)> = [
  (512.0, 440.0), (552.0, 420.0), (592.0, 398.0), (262.0, 602.0), (304.0, 604.0),
]

pub view Scenery() {
  <g aria-hidden="true">
    <pattern
      id="mown"
      width="96"
      height="96"
      patternUnits="userSpaceOnUse"
      patternTransform="rotate(24)"
    >
      <rect class="grass" width="96" height="96"/>
      <rect class="stripe" width="48" height="96"/>
    </pattern>
    <rect x="-1000" y="-1000" width="3000" height="2640" fill="url(#mown)"/>
    <path class="wood" d="M690-400C660 60 760 90 800 130S790 260 850 300 1000 320 1400 290V-400Z"/>
    <path class="bank" d={brook}/>
    <path class="brook" d={brook}/>
    for i, (x, y, size) in trees key i { <Tree at={Point { x, y }} size={size}/> }
    for i, (x, y) in tents key i { <Tent at={Point { x, y }} hue={i % 3}/> }
    for i, (x, y) in stalls key i { <Stall at={Point { x, y }} hue={i % 3}/> }
    <Stage transform="translate(195 132)"/>
    <Stage transform="translate(885 128) scale(0.55)"/>
    <BigTop/>
    <Gate/>
    <Yard/>
  </g>
}

view Tree(at: Point, size: F64) {
  <g transform="{moved_to(at)} scale({size / 10.0})">
    <circle class="shadow" cx="1.5" cy="2.5" r="10"/>
    <circle class="leaves" r="10"/>
    <circle class="sunlit" cx="-2.5" cy="-2.5" r="6"/>
  </g>
}

view Tent(at: Point, hue: Int) {
  <g transform={moved_to(at)}>
    <ellipse class="shadow" cx="3" cy="1" rx="19" ry="4"/>
    <path class="cloth-{hue}" d="M-17 0Q-6-10 0-22 6-10 17 0Z"/>
    <path class="dark" d="M-5 0 0-12 5 0Z"/>
  </g>
}

view Stall(at: Point, hue: Int) {
  <g transform={moved_to(at)}>
    <ellipse class="shadow" cx="2" cy="1" rx="19" ry="4"/>
    <rect class="canvas" x="-14" y="-14" width="28" height="14"/>
    <rect class="dark" x="-11" y="-13" width="22" height="7"/>
    <path class="cloth-{hue}" d="M-17-13-13-24H13L17-13Z"/>
    <path class="canvas" d="M-10-13-8-24H-3L-3.5-13ZM10-13 8-24H3L3.5-13Z"/>
  </g>
}

view Stage(...g) {
  <g ...>
    <ellipse class="shadow" cx="4" cy="2" rx="84" ry="9"/>
    <path class="cloth-0" d="M-70 0V-40Q0-92 70-40V0Z"/>
    <path class="dark" d="M-58 0V-36Q0-78 58-36V0Z"/>
    <path class="beam" d="M-30-48-44-6H-4ZM30-48 44-6H4ZM0-56-18-6H18Z"/>
    <rect class="canvas" x="-74" y="-7" width="148" height="8" rx="2"/>
  </g>
}

view BigTop() {
  <g transform="translate(540 136)">
    <ellipse class="shadow" cx="4" cy="2" rx="72" ry="9"/>
    <path class="canvas" d="M-58 0V-24Q-20-38 0-68 20-38 58-24V0Z"/>
    <path
      class="cloth-0"
      d="M0-68Q-20-38-58-24V0H-38V-24Q-12-42 0-68 12-42 38-24V0H58V-24Q20-38 0-68ZM0-68-14-24V0H14V-24Z"
    />
    <path class="dark" d="M-9 0Q-3-8 0-20 3-8 9 0Z"/>
    <path class="cloth-1" d="M-1-66V-84L16-79 1-74V-66Z"/>
  </g>
}

view Gate() {
  <g transform="translate(105 568)">
    <ellipse class="shadow" cx="2" cy="1" rx="40" ry="5"/>
    <path class="cloth-2" d="M-34 0V-24Q0-62 34-24V0H24V-20Q0-46-24-20V0Z"/>
    <path class="cloth-1" d="M-20-26-15-16-11-31ZM-5-33 0-22 5-33ZM20-26 15-16 11-31Z"/>
  </g>
}

view Yard() {
  <g transform="translate(490 600)">
    <rect class="gravel" x="-76" y="-22" width="152" height="52" rx="12"/>
    <rect class="dark" x="36" y="0" width="32" height="20" rx="9"/>
    <text x="-50" y="16">"Yard"</text>
  </g>
}
