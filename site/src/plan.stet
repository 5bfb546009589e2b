// Shows a sketch: as an outline in the picture, and as a list of bends in the panel.
import icons { Icon }
import ./attempt { Sketch }
import ./bead { Bead, BeadIcon }
import ./chalk
import ./ghosts { outline }
import ./session
import ./shapes { Recipe }
import ./span { Bend, Point, Span }
import ./spot { spot_of }

// An invisible button over a parcel or the landing.
pub view Target(at: Point, label: Str) {
  <ellipse
    class="target"
    cy="-26"
    rx="50"
    ry="72"
    transform={spot_of(at).placed()}
    role="button"
    tabindex="0"
    aria-label={label}
    on.click={session.pick(at)}
    on.keydown.enter={session.pick(at)}
    on.keydown.space.prevent={session.pick(at)}
  />
}

pub view Outline(shape: Span) {
  <g class="outline" aria-hidden="true">
    <polyline class="chalk" points={outline(shape)}/>
    <circle class="aim" r="34" transform={spot_of(shape.tip()).placed()}/>
    for hinge, bend in shape.bends key hinge {
      <g transform={spot_of(shape.joints[hinge + 1]).placed()}>
        <Bead bend={bend} transform="scale(0.8)"/>
      </g>
    }
  </g>
}

// A sketch's hinges are numbered in the order that their bends are fed, over the caterpillar.
pub view Numbers(shape: Span) {
  <g class="numbers" aria-hidden="true">
    for hinge in 0..shape.bends.size {
      <text x="22" y="38" transform={spot_of(shape.joints[hinge + 1]).placed()}>
        {shape.bends.size - hinge}
      </text>
    }
  </g>
}

pub view PlanCard() {
  <div class="plan" tabindex="-1">
    if chalk.sketch is some(sketch) and session.recipe is some(recipe) {
      <Heading sketch={sketch}/>
      <Steps bends={recipe.order} done={recipe.already_in} marks_next={recipe.prospect == :direct}/>
      <p class="instruction">{instruction(recipe, sketch.target)}</p>
    } else {
      <p class="invitation">"Pick a parcel or the landing, to sketch a shape that reaches it."</p>
    }
  </div>
}

view Heading(sketch: Sketch) {
  count = sketch.shapes.size

  <div class="heading">
    <h3>"Shape {sketch.chosen + 1} of {count}"</h3>
    if count > 1 {
      <button class="small" on.click={session.pick(sketch.target)}>"Next shape"</button>
    }
    <button class="small ghost icon" aria-label="Rub out the sketch" on.click={session.rub_out()}>
      <Icon name={icons.x}/>
    </button>
  </div>
}

// Bends in the order that they're fed, of which the first few have been.
pub view Steps(bends: [Bend], done: Int, marks_next: Bool = true) {
  <ol class="steps">
    for i, bend in bends key i {
      <li class.done={i < done} aria-current={if marks_next and i == done { "step" }}>
        <BeadIcon bend={bend}/>
        <span class="sr-only">{bend.label}</span>
      </li>
    }
  </ol>
}

fn instruction(recipe: Recipe, target: Point) -> Text {
  left = recipe.order.size - recipe.already_in
  match recipe.prospect {
    :direct if left == 0 and session.game.waiting.has(target) =>
      "The span starts in this shape, but only a move hooks it."
    :direct if left == 0 => "The span is in this shape now."
    :direct if recipe.already_in == 0 => "Feed these in order. The tip's bend goes in first."
    :direct => "{recipe.already_in} already in, and {left} to go."
    :blocked => "It's blocked from here. Feed something else first."
    :impossible => "This shape can't be made from here. Try another, or Undo."
  }
}
