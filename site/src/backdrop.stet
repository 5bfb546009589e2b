// What's far behind the bridge. None of it can be touched.
import random
import ./level { Chapter, Level }
import ./spot { Spot, column, row }

// The scenery runs this far in every direction, so that it fills a window of any shape.
pub const reach = 4000.0

pub view Backdrop(level: Level) {
  (top, shore) = (row(level.wire_row), row(level.water_row))
  middle = column(level.landing.x) / 2.0

  <g aria-hidden="true">
    <linearGradient
      id="sky"
      gradientUnits="userSpaceOnUse"
      x1="0"
      x2="0"
      y1={top}
      y2={shore - 100.0}
    >
      <stop class="sky-high" offset="0"/>
      <stop class="sky-middle" offset="0.55"/>
      <stop class="sky-low" offset="1"/>
    </linearGradient>
    <rect fill="url(#sky)" x={-reach} y={-reach} width={2.0 * reach} height={2.0 * reach}/>
    if level.chapter == :night { <Stars/> }
    <Sun chapter={level.chapter} transform={sun_spot(level).placed()}/>
    <g class="clouds">
      <Cloud transform="translate(-170 {top * 0.72})"/>
      <Cloud transform="translate({middle + 330.0} {top * 0.42}) scale(-1.25 1.25)"/>
      <Cloud transform="translate(-640 {top * 0.4}) scale(1.3)"/>
      <Cloud transform="translate({middle + 760.0} {top * 0.75}) scale(0.8)"/>
    </g>
    <path class="far-hills" d={hills(shore, 470.0, shore * 0.62)}/>
    <path class="near-hills" d={hills(shore, 310.0, shore * 0.3)}/>
  </g>
}

fn sun_spot(level: Level) -> Spot {
  x = column(level.landing.x)
  if level.chapter == :sunset { return Spot { x: x * 0.35, y: row(level.water_row) * 0.3 } }
  Spot { x: x + 110.0, y: row(level.wire_row) + 140.0 }
}

view Sun(chapter: Chapter, ...g) {
  radius = if chapter == :sunset { 95.0 } else { 46.0 }

  <g class="sun" ...>
    <circle r={radius * 2.1} opacity="0.1"/>
    <circle r={radius * 1.5} opacity="0.16"/>
    <circle r={radius}/>
    if chapter == :night {
      <path class="craters" d="M -14 -14 h 0.1 M 17 6 h 0.1 M -8 21 h 0.1"/>
    }
  </g>
}

view Cloud(...path) {
  <path
    d="M -70 0 a 22 22 0 0 1 8 -43 a 36 36 0 0 1 68 -14 a 28 28 0 0 1 46 19 a 19 19 0 0 1 6 38 Z"
    ...
  />
}

const stars = scattered_stars()

fn scattered_stars() -> Text {
  var dice = random.new(11), path = ""
  for _ in 0..220 {
    path.add("M {dice.below(2600) - 1100} {dice.below(1200) - 1100} h 0.1 ")
  }

  path
}

view Stars() { <path class="stars" d={stars}/> }

// A row of rolling hills that stands on the shore.
fn hills(shore: F64, width: F64, height: F64) -> Text {
  var path = "M {-reach} {shore + 10.0} v {-height / 2.0}"
  (half, shoulder) = (width / 2.0, width / 4.0)
  for hill in 0..(2.0 * reach / width).ceil().to_int_clamped() {
    rise = (height * (0.35 + 0.2 * (F64(hill) * 2.4).sin())).round()
    path.add(" c {shoulder} 0 {shoulder} {-rise} {half} {-rise} s {shoulder} {rise} {half} {rise}")
  }

  path + " V {shore + 10.0} Z"
}
