// The buttons that play the game.
import icons { Icon }
import widgets/shortcuts { KeyCaps }
import ./bead { BeadIcon }
import ./commands { key_for }
import ./plan { Steps }
import ./session
import ./span { Bend }

pub view FeedButtons() {
  <div class="feeds" role="group" aria-label="Feed a bend">
    for bend in Bend.all {
      <button
        class="plain feed bend-{bend.name}"
        class.hinted={session.hint is some(:next(hinted, _)) and hinted == bend}
        aria-label={bend.label}
        on.click={session.feed(bend)}
      >
        <BeadIcon bend={bend}/>
        <span>{bend.label}</span>
        <span class="key" aria-hidden="true"><KeyCaps keys={key_for(:feed(bend))}/></span>
      </button>
    }
  </div>
}

pub view Tools() {
  // Undo may bring back a win, whose button would otherwise take the focus and the next press.
  fn undo() {
    session.undo()
    Window.focus("undo")
  }

  <div class="tools">
    <button id="undo" disabled={not session.can_undo} on.click={undo()}>
      <Icon name={icons.undo_2}/>"Undo"
    </button>
    <button disabled={session.game.moves.is_empty()} on.click={session.restart()}>
      <Icon name={icons.rotate_ccw}/>"Restart"
    </button>
    <button disabled={session.game.is_won()} on.click={session.ask_for_hint()}>
      <Icon name={icons.lightbulb}/>"Hint"
    </button>
    <button on.click={session.watch_recording()}><Icon name={icons.play}/>"Watch"</button>
  </div>
}

pub view Playback() {
  <div class="playback">
    <Steps bends={session.level.recording} done={session.game.moves.size}/>
    <button class="primary" autofocus on.click={session.stop_watching()}>
      "Back to my attempt"
    </button>
  </div>
}
