// The country around the river.

const far_trees = [(150, 96), (172, 99), (300, 92), (415, 100), (440, 95), (462, 101), (590, 93)]

const wetland_trees = [(-158, 8), (-128, -16), (104, -21), (144, 10)]

const reeds = [
  (-132, 15), (-108, 23), (-70, 29), (-84, -18), (-20, -25), (52, -23), (66, 28), (112, 21),
  (130, -4),
]

const birds = [(-38, 8), (44, 4), (-78, 2), (82, 12)]

const shore =
  "M-138 2C-140-16-96-20-64-22S-10-32 36-26 132-24 138-4 110 22 70 26 20 34-24 30-134 26-138 2Z"

pub view Country() {
  <rect class="sky" width="1000" height="100"/>
  <circle class="sun" cx="720" cy="34" r="17"/>
  <path class="far-hills" d="M0 26Q50 4 110 30T230 38 360 52 520 62 700 66 1000 70V100H0Z"/>
  <path class="hills" d="M0 56Q60 34 130 58T300 68 520 78 1000 80V100H0Z"/>
  <path class="plain" d="M0 84Q250 76 500 83T1000 80V360H0Z"/>
  for (x, y) in far_trees key x { <g transform="translate({x} {y}) scale(0.62)"><GumTree/></g> }
}

view GumTree() {
  <path class="trunk" d="M0 0Q2-12-1-20L-9-33M-1-19L9-31M-1-20L0-40"/>
  <g class="leaves">
    <ellipse cx="-12" cy="-34" rx="12" ry="7"/>
    <ellipse cx="12" cy="-32" rx="11" ry="6.5"/>
    <ellipse cx="1" cy="-43" rx="14" ry="8"/>
  </g>
}

pub view Dam() {
  <path class="reservoir" d="M0 106Q50 102 74 124V360H0Z"/>
  <path class="concrete" d="M70 116H90V360H44Z"/>
  <path class="concrete" d="M66 110H94V118H66Z"/>
}

// `fullness` goes from 0 to 1. The reeds turn green and the brolgas come back as it rises.
pub view Wetland(x: F64, y: F64, fullness: F64) {
  <g transform="translate({x} {y})" class.watered={fullness > 0.0}>
    <path class="margin" d={shore} transform="scale(1.1 1.22)"/>
    <path class="claypan" d={shore}/>
    <path
      class="cracks"
      d="M-110 0l22 5 18-9 24 7 9 13M-70-4l-6-10M-46 3l26-12 30 4 14-13M10-5l8 16 32 5 20-12 36 2M70 4l-8-17M18 11L0 22"
    />
    // The pool's area is in proportion to the volume.
    <path class="pool" d={shore} transform="scale({fullness.sqrt().to_fixed(3)})"/>
    for (dx, dy) in wetland_trees key dx { <g transform="translate({dx} {dy})"><GumTree/></g> }
    for (dx, dy) in reeds key dx {
      <path
        class="reeds"
        transform="translate({dx} {dy})"
        d="M0 0V-15M-2 0Q-3-8-7-12M2 0Q3-8 7-13M-4 0Q-6-4-10-6M4 0Q6-4 10-6"
      />
    }
    for at, (dx, dy) in birds key at {
      <g
        class="brolga"
        class.here={fullness * F64(birds.size) >= F64(at + 1)}
        transform="translate({dx} {dy}) scale({if dx > 0 { -1 } else { 1 }} 1)"
      >
        <path class="legs" d="M-1 0V-11M2 0L1-11M8-27l6 2"/>
        <path class="body" d="M-10-10Q-6-19 3-17Q5-20 5-27H7Q8-18 6-14Q2-8-10-10Z"/>
        <circle cx="6.5" cy="-27" r="2.2"/>
      </g>
    }
  </g>
}
