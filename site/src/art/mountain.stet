// The whole mountain, with the line up it, in a picture that's 360 wide and 640 high.
import ../rules/stations { Station }
import ./props { AppleTree, Chalet, Cloud, Conifer, Peak, Sun }

pub const width = 360.0
pub const height = 640.0

pub table position(station: Station) -> (F64, F64) {
  :orchard => (86.0, 562.0)
  :ferns   => (268.0, 456.0)
  :meadow  => (104.0, 342.0)
  :clouds  => (236.0, 228.0)
  :summit  => (164.0, 104.0)
}

const track: Text = Station.all.map(it => "{position(it).0} {position(it).1}").join(" ")

pub view Mountain() {
  <Sun x={300} y={52} scale={0.75}/>
  <Peak x={20} y={340} scale={1.6} color="#9fb3d4"/>
  <Peak x={350} y={330} scale={1.35} color="#9fb3d4"/>
  <path
    d="M0 370L62 250L96 200L136 92L176 40L214 96L246 138L300 250L360 330V640H0Z"
    fill="#8f97ab"
  />
  <path d="M176 40L214 96L246 138L300 250L360 330V400H230L196 200L200 130Z" fill="#7c859b"/>
  <path
    d="M113 154L136 92L176 40L214 96L246 138L258 163L226 150L206 176L180 146L152 172L138 142Z"
    fill="#fff"
  />
  <path d="M0 360L44 284Q150 262 230 296T360 322V640H0Z" fill="#adc47a"/>
  <path d="M0 420Q110 388 210 408T360 384V640H0Z" fill="#6f9a6c"/>
  <path d="M0 510Q120 486 220 524T360 520V640H0Z" fill="#c8d084"/>
  <path d="M0 606Q150 580 360 604V640H0Z" fill="#e3d893"/>
  <path d="M322 392q-26 50 -6 90t-16 74t20 84" fill="none" stroke="#bfe0ea" stroke-width="9"/>
  <Woods/>
  <Cloud x={60} y={236} scale={1.25}/>
  <Cloud x={320} y={226} scale={1.15}/>
  <Cloud x={180} y={262} scale={1.1} opacity={0.6}/>
  <polyline points={track} class="ballast"/>
  <polyline points={track} class="sleepers"/>
  <polyline points={track} class="rail"/>
}

view Woods() {
  for x in [26, 52, 232, 262, 296, 330] {
    <Conifer x={x} y={338 + x % 23} scale={0.36} color="#dba93f"/>
  }
  for x in [16, 44, 70, 98, 126, 152, 346] {
    <Conifer x={x} y={456 + x % 29} scale={0.48} color="#3f6e55"/>
  }
  for x in [186, 222, 338] { <AppleTree x={x} y={600 + x % 23} scale={0.42}/> }
  <Chalet x={266} y={598} scale={0.48}/>
}

// The tram, with its wheels on the origin, and a spot of green in a window for each pot it carries.
pub view LittleTram(pots: Int) {
  <path d="M-2 -30l7 -8l-7 -6M-8 -44H4" fill="none" stroke="#2b2b2b" stroke-width="1.5"/>
  <circle cx="-12" cy="-3" r="4" fill="#2b2b2b"/>
  <circle cx="12" cy="-3" r="4" fill="#2b2b2b"/>
  <rect x="-22" y="-28" width="44" height="24" rx="4" fill="#b5382d" stroke="#6e1f19"/>
  <rect x="-24" y="-31" width="48" height="5" rx="2.5" fill="#f7ecd2" stroke="#6e1f19"/>
  for window in 0..3 {
    <rect x={13 * window - 18} y="-23" width="10" height="10" rx="1.5" fill="#fdf3d4"/>
    if window < pots {
      <circle class="load" cx={13 * window - 13} cy="-17" r="3.8" fill="#4c9a3f"/>
    }
  }
}
