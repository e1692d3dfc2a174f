// The view from each station. The sky behind it is a gradient in style.css.
import ../rules/stations { Station }
import ./props { AppleTree, Boulder, Chalet, Cloud, Conifer, Grass, Peak, Sun }

pub view Scenery(station: Station) {
  <svg
    class="scenery"
    viewBox="0 0 1000 350"
    preserveAspectRatio="xMaxYMax slice"
    aria-hidden="true"
  >
    match station {
      :orchard => <Orchard/>
      :ferns => <Gorge/>
      :meadow => <Meadow/>
      :clouds => <Pass/>
      :summit => <Summit/>
    }
  </svg>
}

// The ground just behind the bed is nearly plain, so that the plants stand out against it. It runs
// on below the view, to a terrace that shows only where the bed wraps into two rows.
view Bank(color: Literal) {
  <path class="bank" d="M0 196Q250 172 520 190T1000 180V600H0Z" fill={color}/>
  <Pebbles y={212}/>
  <Pebbles y={360}/>
}

view Pebbles(y: Int) {
  for pebble in 0..26 {
    <path
      d="M{pebble * 157 % 1000} {y + pebble * pebble * 17 % 59}q7 -{5 + pebble % 5} {15 + pebble % 9} 0Z"
      fill={if pebble % 2 == 0 { "#fff" } else { "#000" }}
      opacity="0.13"
    />
  }
}

// Where the terrace has a rock or a tuft. The gaps are where a phone has the second row's plants.
const terrace = [(170, 396), (310, 404), (440, 390), (548, 402), (738, 388), (782, 406), (972, 398)]

view Orchard() {
  <Sun x={905} y={52} scale={0.9}/>
  <Peak x={560} y={170} scale={1.45} color="#b7c1cf"/>
  <Peak x={410} y={170} scale={0.95} color="#c6cbd1"/>
  <Cloud x={720} y={58} scale={0.9}/>
  <path d="M0 130Q180 96 380 148T760 132T1000 120V350H0Z" fill="#bccb82"/>
  for x in [50, 150, 255, 360, 640, 965] {
    <AppleTree x={x} y={190} scale={0.62 + F64(x % 7) / 30.0}/>
  }
  <Chalet x={800} y={188} scale={1.15}/>
  <Bank color="#e3d893"/>
  for (x, y) in terrace key x {
    <Grass x={x} y={y} color="#b3bd68"/>
    <circle cx={x + 17} cy={y - 3} r="4.5" fill="#d9573f"/>
  }
}

view Gorge() {
  <path d="M0 40Q200 10 380 60T700 44T1000 20V350H0Z" fill="#93b3a3"/>
  <path d="M614 66l30 -7l12 141h-54Z" fill="#e9f6f4" opacity="0.85"/>
  <path
    d="M380 96H880V200H850V156a38 38 0 0 0 -76 0V200H754V156a38 38 0 0 0 -76 0V200H668V160a38 42 0 0 0 -76 0V200H582V156a38 38 0 0 0 -76 0V200H486V156a38 38 0 0 0 -76 0V200H380Z"
    fill="#8a8f80"
  />
  <path d="M372 96H888" stroke="#6c7366" stroke-width="8"/>
  for x in [30, 105, 190, 275, 365, 885, 960] {
    <Conifer x={x} y={204} scale={1.3 + F64(x % 7) / 12.0} color="#47755c"/>
  }
  <Cloud x={470} y={192} scale={1.7} opacity={0.4}/>
  <Cloud x={790} y={84} scale={1.5} opacity={0.4}/>
  <Bank color="#a5bf9c"/>
  for (x, y) in terrace key x {
    <Boulder x={x} y={y} scale={0.36 + F64(x % 7) / 40.0} color="#8a8f80" cap="#6b9768"/>
    <Grass x={x - 20} y={y + 2} color="#5d8a69"/>
  }
}

view Meadow() {
  <Sun x={470} y={48} scale={0.85}/>
  <Peak x={680} y={190} scale={1.75} color="#8fa4c2"/>
  <Peak x={900} y={190} scale={1.3} color="#a0b2cb"/>
  <Cloud x={840} y={56} scale={0.8}/>
  <path d="M0 110Q240 110 480 160T1000 150V350H0Z" fill="#a3bf72"/>
  for x in [40, 110, 205, 290, 385, 905, 965] {
    <Conifer x={x} y={194} scale={0.75 + F64(x % 7) / 16.0} color="#dba93f"/>
  }
  <Chalet x={780} y={190} scale={0.9} roof="#6b4a30"/>
  <Bank color="#cbd993"/>
  for (x, y) in terrace key x {
    <Grass x={x - 10} y={y - 6} color="#a3bf72"/>
    <Grass x={x + 8} y={y} color="#c9ae52"/>
  }
}

view Pass() {
  <path d="M0 200V60L110 30L240 110L380 90L520 200Z" fill="#a9b2bc"/>
  <path
    d="M560 200L620 70L690 28L790 20L880 52L1000 30V200H810V130a50 56 0 0 0 -100 0V200Z"
    fill="#8994a1"
  />
  <path d="M790 20L880 52L1000 30V200H880L850 100Z" fill="#7b8694"/>
  <Conifer x={470} y={196} scale={0.8} color="#7d9490"/>
  <Conifer x={525} y={196} scale={0.55} color="#8ea29f"/>
  <circle cx="760" cy="104" r="20" fill="#ffd978" opacity="0.35"/>
  <path d="M760 74V96M754 97h12l2 15h-16Z" fill="#ffd978" stroke="#4b5561" stroke-width="2"/>
  for x in [90, 350, 610, 950] { <Cloud x={x} y={200} scale={2.3} opacity={0.5}/> }
  <Cloud x={560} y={84} scale={1.9} opacity={0.5}/>
  <Bank color="#8b9a9b"/>
  for (x, y) in terrace key x {
    <Boulder x={x} y={y} scale={0.4 + F64(x % 7) / 40.0} color="#737f8c" cap="#a9b2bc"/>
  }
  for x in [280, 590, 900] { <Cloud x={x} y={418} scale={1.4} opacity={0.22}/> }
}

view Summit() {
  <Sun x={600} y={56} scale={1.15}/>
  <Peak x={440} y={176} scale={0.9} color="#8fa3cc"/>
  <Peak x={130} y={186} scale={0.75} color="#9db0d4"/>
  for x in [20, 170, 320, 480, 630] { <Cloud x={x} y={206} scale={1.7 + F64(x % 7) / 14.0}/> }
  <path d="M660 200L760 142L850 132L930 140L1000 110V200Z" fill="#8890a6"/>
  <path
    d="M726 162L760 142L850 132L930 140L1000 110V146L940 160L870 150L800 164L770 154Z"
    fill="#fff"
  />
  <Chalet x={835} y={142} scale={0.95}/>
  <path d="M925 142V52" stroke="#4b4f60" stroke-width="3"/>
  <path d="M926 54l40 11l-40 12Z" fill="#a8342a"/>
  <Bank color="#6f7a96"/>
  for (x, y) in terrace key x {
    <Boulder x={x} y={y} scale={0.42 + F64(x % 7) / 36.0} color="#8890a6" cap="#fff"/>
  }
}
