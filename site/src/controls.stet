// The buttons that play the game.
import ./bead { BeadIcon }
import ./session
import ./span { Bend }

pub view FeedButtons() {
  <div class="feeds" role="group" aria-label="Feed a bend">
    for bend in Bend.all {
      <button
        class="plain feed bend-{bend.name}"
        aria-label={bend.label}
        on.click={session.feed(bend)}
      >
        <BeadIcon bend={bend}/>
        <span>{bend.label}</span>
      </button>
    }
  </div>
}
