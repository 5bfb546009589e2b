// The snail that takes in the parcels, and carries them over once the bridge is down.
import ./caterpillar { ramp_foot }
import ./game { Game }
import ./motion
import ./post { Parcel }
import ./spot { Spot, along, spot_of, spots_of }

const home = Spot { x: -280.0, y: ramp_foot.y + 22.0 }
const stretches_a_second = 2.2

// The line that the snail follows. It rides a little above this, on the footpath or the grass.
fn route(game: Game) -> List<Spot> {
  doorstep = spot_of(game.landing) + Spot { x: 120.0, y: 0.0 }
  [home, Spot { x: ramp_foot.x - 12.0, y: home.y }] + spots_of(game.span) + [doorstep]
}

pub view Postie(game: Game, load: Int) {
  var walked = 0.0
  live line = route(game)

  task cross {
    run while game.is_won()

    @walked = 0.0
    end = F64(@line.size - 1)
    if motion.is_reduced() { @walked = end }
    await sleep(700ms)
    began = await Window.next_frame()
    while @walked < end {
      seconds = ((await Window.next_frame()) - began) / 1000.0
      @walked = min(end, seconds * stretches_a_second)
    }
  }

  distance = if game.is_won() { @walked } else { 0.0 }

  // Looking a little way ahead and behind rounds off the corners.
  tilt = along(@line, distance - 0.3).degrees_to(along(@line, distance + 0.3))

  <Snail load={load} transform={along(@line, distance).turned(tilt)}/>
}

view Snail(load: Int, ...g) {
  <g class="snail" aria-hidden="true" ...>
    <g transform="translate(0 -23)">
      for i in 0..load {
        <g class="cargo">
          <Parcel transform="translate({i % 2 * 5 - 10} {-57 - 24 * i}) scale(0.75)"/>
        </g>
      }
      <path class="stalks" d="M 24 -34 l -3 -17 M 32 -34 l 6 -16"/>
      <path
        class="foot"
        d="M -42 0 q 12 -12 34 -12 h 22 q 0 -26 14 -26 q 13 0 12 20 q 0 18 -16 18 Z"
      />
      <circle class="shell" cx="-8" cy="-26" r="21"/>
      <path class="whorl" d="M -8 -26 a 3 3 0 0 1 6 0 a 7 7 0 0 1 -14 0 a 11 11 0 0 1 21 -4"/>
      <path class="smile" d="M 27 -22 q 5 5 9 -1"/>
      <circle class="eye" cx="21" cy="-53" r="5.5"/>
      <circle class="eye" cx="39" cy="-52" r="5.5"/>
      <path class="pupils" d="M 22.5 -53 h 0.1 M 40.5 -52 h 0.1"/>
    </g>
  </g>
}
