// A tank at dusk, cut away and drawn to scale.
import ../rules/depth { Depth, quarters_per_foot }
import ../rules/tanks { Tank }

const pixels_per_foot = 12.0
const ground = 240.0
const right_wall = 300.0
const label_height = 30.0

fn y_of(level: Depth) -> F64 {
  ground - F64(level.quarters) * pixels_per_foot / F64(quarters_per_foot)
}

fn width_of(tank: Tank) -> F64 { F64(tank.width_feet) * pixels_per_foot }

// `left_at` is the previous ticket's depth, which stands in until there's an opening one.
pub view TankDrawing(tank: Tank, left_at: Depth?, opening: Depth?, closing: Depth?, seal: Str) {
  surface = opening else left_at else Depth(0, 0)
  remaining = if closing is some(level) and level < surface { level } else { surface }

  <svg viewBox="0 0 432 280" role="img" aria-label="The oil in {tank.title()}">
    <Landscape/>
    <g transform="translate({right_wall - width_of(tank)} 0)">
      <Shell tank={tank}>
        <Oil class="sold" tank={tank} level={surface}/>
        <Oil class="remaining" tank={tank} level={remaining}/>
      </Shell>
    </g>
    <Valve seal={seal}/>

    // The labels keep clear of the valve, and of each other.
    closing_y = min(y_of(remaining), ground - label_height)
    if opening is some(level) {
      lowest = if remaining < level { closing_y - label_height } else { closing_y }
      <Level name="Opening" level={level} y={min(y_of(level), lowest)}/>
    } else if left_at is some(level) and remaining == level {
      <Level name="Last left at" level={level} y={closing_y}/>
    }
    if remaining < surface { <Level name="Closing" level={remaining} y={closing_y}/> }
  </svg>
}

view Landscape() {
  <circle class="sun" cx="62" cy="214" r="46"/>
  <path class="hills" d="M0 228 Q90 212 190 226 T340 222 L356 214 H410 L432 226 V240 H0Z"/>
  <g class="pumpjack">
    <path d="M46 240 L60 192 L74 240 M51 224 H69 M55 208 H65 M22 196 V240 M92 196 L88 226"/>
    <circle cx="88" cy="230" r="8"/>
    <path class="beam" d="M96 190 H30 V180 Q19 184 21 204 L30 194 H96Z"/>
  </g>
  <rect class="ground" y={ground} width="432" height="40"/>
}

view Shell(tank: Tank, children: view()) {
  (width, top) = (width_of(tank), y_of(tank.top()))

  <rect class="inside" y={top} width={width} height={ground - top}/>
  children()
  <path class="steel" d="M0 {top} V{ground} H{width} V{top}"/>
  <path
    class="roof"
    d="M-5 {top} L14 {top - 4.0} v-9 h14 v6 L{width / 2.0} {top - 14.0} L{width + 5.0} {top}Z"
  />
  for foot in 1..tank.height_feet {
    y = y_of(Depth(foot, 0))
    <line class="tape" x2={if foot % 2 == 0 { 11 } else { 7 }} y1={y} y2={y}/>
    if foot % 2 == 0 { <text class="foot" x="14" y={y + 3.0}>"{foot}"</text> }
  }
  <text class="name" x={width / 2.0} y={ground + 25.0}>{tank.title()}</text>
}

view Oil(tank: Tank, level: Depth, ...rect) {
  <rect y={y_of(level)} width={width_of(tank)} height={ground - y_of(level)} .../>
}

view Valve(seal: Str) {
  <path class="pipe" d="M{right_wall} 233 H400"/>
  <path class="wheel" d="M362 233 V223 M354 223 H370"/>
  <path class="tape" d="M368 223 Q374 238 362 251"/>

  tag_width = 16 + seal.size * 7

  <rect class="tag" x={362 - tag_width / 2} y="251" width={tag_width} height="19" rx="4"/>
  <text class="seal" x="362" y="265">{seal}</text>
}

view Level(name: Str, level: Depth, y: F64) {
  <g class="level">
    <path class="tape" d="M{right_wall} {y_of(level)} h6 L{right_wall + 16.0} {y} h4"/>
    <text x={right_wall + 24.0} y={y - 10.0}>{name}</text>
    <text class="depth" x={right_wall + 24.0} y={y + 5.0}>"{level}"</text>
  </g>
}
