// Every shape that a level's span can be brought to, and the moves between them.
//
// Looking for contacts is the slow part of a search. A chart does that once for the level, so a
// search of it is quick enough to run after every move.
import ./contact { first_contact }
import ./game { Game }
import ./span { Bend, Point, Span }

// A shape's number is its place in `shapes`. Its exits are the numbers of the shapes that one
// allowed move leads to.
pub type Chart { shapes: List<Span>, numbers: Map<List<Bend>, Int>, exits: List<List<Int>> }

pub fn Chart.new(start: Game) -> Chart {
  var chart = Chart { shapes: [start.span], numbers: Map(), exits: [] }
  chart.numbers[start.span.bends] = 0
  while chart.exits.size < chart.shapes.size {
    var exits = List<Int>()
    for bend in Bend.all {
      shape = chart.shapes[chart.exits.size].fed(bend)
      if not chart.numbers.has(shape.bends) {
        if first_contact(shape, start.obstacles) is not none { continue }
        chart.numbers[shape.bends] = chart.shapes.size
        chart.shapes.push(shape)
      }

      exits.push(chart.number_of(shape))
    }

    chart.exits.push(exits)
  }

  chart
}

fn Chart.number_of(self, shape: Span) -> Int {
  @numbers.get(shape.bends) else panic("no moves on this level make that shape")
}

pub fn Chart.shapes_reaching(self, target: Point) -> List<Span> {
  @shapes.filter(shape => shape.tip() == target)
}

// Whether some run of allowed moves turns one shape into the other, even past a win.
pub fn Chart.leads(self, from: Span, to: Span) -> Bool {
  goal = @number_of(to)
  var seen = List.filled(@shapes.size, false)
  var to_visit: List<Int> = [@number_of(from)]
  while to_visit.pop() is some(shape) {
    if shape == goal { return true }
    for next in @exits[shape] {
      if seen[next] { continue }
      seen[next] = true
      to_visit.push(next)
    }
  }

  false
}

// Whether the game is won, or some further moves win it.
pub fn Chart.can_be_won(self, game: Game) -> Bool {
  // A position is a shape's number, and a bit for each parcel that has been hooked on the way.
  hooks = @shapes.map(shape => game.waiting.find(shape.tip()).map(parcel => 1 << parcel) else 0)
  all_hooked = (1 << game.waiting.size) - 1
  var seen = List.filled(@shapes.size * (all_hooked + 1), false)
  var to_visit: List<(Int, Int)> = [(@number_of(game.span), 0)]
  while to_visit.pop() is some((shape, hooked)) {
    if hooked == all_hooked and @shapes[shape].tip() == game.landing { return true }
    for next in @exits[shape] {
      now_hooked = hooked | hooks[next]
      position = now_hooked * @shapes.size + next
      if seen[position] { continue }
      seen[position] = true
      to_visit.push((next, now_hooked))
    }
  }

  false
}
