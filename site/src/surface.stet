// The empty table: its frame, its maple top and its markings.
import ./layout { Zone }
import ./screen { full_length, full_width, gutter, rail }
import ./vector { Vector }

const plank_count = 12
const plank_width = layout.width / F64(plank_count)

pub view Surface() {
  <defs>
    <linearGradient id="walnut" x2="0" y2="1">
      <stop offset="0" stop-color="#6b4023"/>
      <stop offset="1" stop-color="#452612"/>
    </linearGradient>
    <radialGradient id="lamplight" cx="0.55" r="0.75">
      <stop offset="0" stop-color="#fff8e0" stop-opacity="0.4"/>
      <stop offset="0.6" stop-color="#fff8e0" stop-opacity="0"/>
      <stop offset="1" stop-color="#5a2c08" stop-opacity="0.3"/>
    </radialGradient>
  </defs>
  <g aria-hidden="true">
    <rect x={-rail} y={-rail} width={full_length} height={full_width} rx="26" fill="url(#walnut)"/>
    <rect
      class="gutter"
      x={layout.length - 20.0}
      width={gutter + 20.0}
      height={layout.width}
      rx="10"
    />
    <Planks/>
    for zone in Zone.all { <ZoneMarkings zone={zone}/> }
    <rect width={layout.length} height={layout.width} fill="url(#lamplight)"/>
    <rect class="apron" width={layout.red_line} height={layout.width}/>
    <path class="launch-line" d="M {layout.launch_line} 0 V {layout.width}"/>
    <path class="red-line" d="M {layout.red_line} 0 V {layout.width}"/>
    <path class="cushion" d="M {layout.length} -2 H -2 V {layout.width + 2.0} H {layout.length}"/>
  </g>
}

// Each row of planks has a joint, and the multipliers only scatter those and the shades.
view Planks() {
  for row in 0..plank_count {
    joint = 150.0 + F64(row * 337 % 780)
    top = F64(row) * plank_width
    <rect
      class="plank"
      y={top}
      width={joint}
      height={plank_width}
      fill="hsl(37 62% {73 + row * 3 % 5}%)"
    />
    <rect
      class="plank"
      x={joint}
      y={top}
      width={layout.length - joint}
      height={plank_width}
      fill="hsl(36 60% {72 + row * 7 % 6}%)"
    />
  }
}

view ZoneMarkings(zone: Zone) {
  <g class="zone {zone.name}">
    <rect x={zone.start} width={zone.end - zone.start} height={layout.width}/>
    <path d="M {zone.start} 0 V {layout.width}"/>
    for side in [0.17, 0.83] key side.bits() {
      <text
        transform={screen.upright_at(Vector {
          x: (zone.start + zone.end) / 2.0,
          y: layout.width * side,
        })}
      >
        "{zone.points}"
      </text>
    }
  </g>
}
