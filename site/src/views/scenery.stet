// The streets that the cable passes over.

// One block of the city is repeated as far as the window goes. Each house is (x, y, width, height).
const houses = [
  (60, 70, 330, 230), (430, 70, 250, 300), (60, 340, 230, 260), (720, 70, 220, 190),
  (60, 900, 260, 280), (360, 900, 360, 220), (760, 900, 180, 320), (300, 1200, 300, 190),
]

const trees = [
  (400, 500, 75), (520, 545, 55), (800, 380, 80), (860, 530, 60), (680, 500, 45),
  (150, 1300, 70), (720, 1320, 60), (850, 1340, 50),
]

// `edge` is where the city ends, on its right.
pub view City(edge: F64) {
  <defs>
    <pattern id="block" y="-750" width="1200" height="1500" patternUnits="userSpaceOnUse">
      <path class="street" d="M 1115 0 V 1500 M 0 750 H 1200"/>
      <path class="markings" d="M 1115 0 V 1500 M 0 750 H 1000"/>
      for i, (x, y, width, height) in houses key i {
        <rect class="roof" x={x} y={y} width={width} height={height} rx="8"/>
        <rect class="shade" x={x} y={y + height / 2} width={width} height={height / 2} rx="8"/>
      }
      for i, (x, y, radius) in trees key i { <circle class="tree" cx={x} cy={y} r={radius}/> }
    </pattern>
  </defs>
  <rect
    class="city"
    fill="url(#block)"
    transform="translate({edge} 0)"
    x="-12000"
    y="-3000"
    width="12000"
    height="6000"
  />
}
