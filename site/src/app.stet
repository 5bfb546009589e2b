// The Caterpillar Bridge: the page's layout.
import icons { Icon }
import router
import widgets/dialog { ConfirmDialog }
import widgets/toasts { ToastList }
import widgets/tooltips { Tooltips }
import ./commands
import ./controls { FeedButtons, Playback, Tools }
import ./draft
import ./editor
import ./entries
import ./help { Help }
import ./older_list { OlderList }
import ./picker { LevelPicker }
import ./places { Places }
import ./plan { PlanCard }
import ./progress
import ./questions
import ./records { Records }
import ./replay
import ./result { Result }
import ./session
import ./share
import ./shelf { Shelf }
import ./sound
import ./stage { Stage }
import ./status { LevelHeading, Status, Tally }
import ./trying
import ./workshop { Workshop }
import ./yours

// Only feeding, Undo and Restart save a level's attempt, apart from taking over an older page's.
claim never uses Places.keep except [
  session.feed,
  session.undo,
  session.restart,
  progress.adopt_old_bookmarks,
]

// A level, a best or an attempt is only ever removed by Delete, and that asks first.
claim before yours.delete(_) { dialog.confirm returned true }
claim never uses OlderList.remove except [yours.delete]
claim never uses entries.remove except [yours.delete]
claim never uses Records.forget except [yours.delete]
claim never uses Places.forget except [yours.delete]

// That level has been looked up again, in case another tab has renamed or deleted it.
claim before yours.delete(layout) {
  any yours.is_unchanged_in_storage(listing) returned true { listing.layout == layout }
}

// Only Save and a link add to your levels, so trying a draft adds nothing.
claim never uses Shelf.entry_for_save except [draft.save]
claim never uses Shelf.entry_for_link except [share.take_link]
claim never uses entries.keep except [draft.save, share.take_link]

// Apart from starting and ending it, only a change or Undo writes the draft. Neither can in a try.
claim never uses draft.keep except [draft.open, draft.discard, draft.revise]
claim never uses draft.revise except [editor.make, editor.undo]
claim never uses draft.discard except [draft.save, questions.offer_to_discard]

view Page() {
  var is_picking = false
  var shows_help = false

  task follow_link {
    restart on router.url

    session.open(share.take_link() else return)
    draft.leave()
    (@is_picking, @shows_help) = (false, false)
  }

  <main class="dark" class.building={draft.shown is not none} on.keydown={commands.hear(event)}>
    <header>
      <h1>"The Caterpillar Bridge"</h1>
      <button
        class="ghost icon"
        aria-label="Mute"
        data-tip="Mute"
        aria-pressed={sound.is_muted}
        on.click={sound.toggle()}
      >
        <Icon name={if sound.is_muted { icons.volume_x } else { icons.volume_2 }}/>
      </button>
      <button
        class="ghost icon"
        aria-label="How to play"
        data-tip="How to play"
        on.click={@shows_help = true}
      >
        <Icon name={icons.circle_question_mark}/>
      </button>
    </header>
    if draft.shown is some(design) {
      <Workshop drafted={design}/>
    } else {
      <Play on.browse={@is_picking = true}/>
    }
    if @is_picking { <LevelPicker on.close={@is_picking = false}/> }
    if @shows_help { <Help on.close={@shows_help = false}/> }
    <ConfirmDialog/>
    <ToastList/>
    <Tooltips/>
  </main>
}

view Play(on.browse) {
  <div class="about">
    <LevelHeading/>
    if session.is_trying {
      <button class="small back" on.click={trying.end()}>"Back to the workshop"</button>
    } else {
      <button class="small" on.click={on.browse()}>
        <Icon name={icons.layout_grid}/>"Levels"
      </button>
    }
    <Tally/>
  </div>
  <div class="picture"><Stage key={session.playable.key}/></div>
  <div class="controls">
    <Status/>
    if replay.is_on {
      <Playback/>
    } else {
      is_won = session.game.is_won()
      if is_won { <Result on.browse={on.browse()}/> } else { <FeedButtons/> }
      <Tools/>
      if not is_won { <PlanCard/> }
    }
  </div>
}
