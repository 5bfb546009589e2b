// The rules, in a player's words.
import icons { Icon }
import widgets/dialog { Dialog }
import widgets/shortcuts
import ./bead { BeadIcon }
import ./commands { commands, edits }
import ./span { Bend, Span, written }

pub view Help(on.close) {
  <Dialog class="help" aria-label="How to play" on.close={on.close()}>
    <header>
      <h2>"How to play"</h2>
      <button class="ghost icon" aria-label="Close" on.click={on.close()}>
        <Icon name={icons.x}/>
      </button>
    </header>
    <p>
      "You only ever set the first hinge. Every other bend crawls one hinge outward, and the last one drops off the tip."
    </p>
    <Example/>
    <ul>
      <li>"Rest the tip on each parcel to hook it. Then rest it on the landing."</li>
      <li>
        "The span may swing past anything, but it can't come to rest on itself or on an obstacle. That move is refused, and costs nothing."
      </li>
      <li>"The dotted lines show where each allowed move leads."</li>
      <li>"Pick a parcel or the landing to sketch a shape that reaches it."</li>
      <li>"Par is the fewest moves possible, and earns three stars."</li>
    </ul>
    <shortcuts.Sheet class="keys" commands={commands}/>
    <WorkshopHelp/>
  </Dialog>
}

view WorkshopHelp() {
  <h3>"The workshop"</h3>
  <ul>
    <li>
      "“Build a level”, under Levels, starts a draft as a copy of the open level. The draft is kept until you save or discard it."
    </li>
    <li>
      "Add a thing, and press where it goes. Drag a thing to move it, or Tab to it and use the arrow keys. Press a hinge's bead to change its bend."
    </li>
    <li>
      "A place is a column and a row, and the first hinge is at 0, 0. Parcels and the landing go on the dots."
    </li>
    <li>
      "After each change, the workshop gives the par, or says why the level can't be won. Only a draft with a par can be tried or saved."
    </li>
    <li>
      "“Try it” plays the draft without saving it, and keeps no stars. Go back, change something and try it again: it carries on from your moves, unless that try was won."
    </li>
    <li>
      "Saving adds it to Your levels. If that layout is already there, just its name and sky change. Its stars don't count toward the 45."
    </li>
    <li>"“Share” gives a link that adds the level to a friend's list."</li>
  </ul>
  <shortcuts.Sheet class="keys" commands={edits.filter(command => command.keys != "backspace")}/>
}

view Example() {
  before = Span(written("^-v-"))

  <div class="example">
    <Hinges label="Before" bends={before.bends}/>
    <Hinges label="Feed Down" bends={before.fed(:down).bends}/>
    <Hinges label="Feed Up" bends={before.fed(:down).fed(:up).bends}/>
  </div>
}

view Hinges(label: Str, bends: [Bend]) {
  <strong>{label}</strong>
  <span class="hinges" role="img" aria-label={bends.map(bend => bend.label).join(", ")}>
    <small>"base"</small>
    for i, bend in bends key i { <BeadIcon bend={bend}/> }
    <small>"tip"</small>
  </span>
}
