// The Caterpillar Bridge: the page's layout.
import icons { Icon }
import ./commands
import ./controls { FeedButtons, Playback, Tools }
import ./picker { LevelPicker }
import ./plan { PlanCard }
import ./replay
import ./result { Result }
import ./session
import ./stage { Stage }
import ./status { LevelHeading, Status, Tally }

view Page() {
  var is_picking = false

  <main class="dark" on.keydown={commands.hear(event)}>
    <header>
      <h1>"The Caterpillar Bridge"</h1>
    </header>
    <div class="about">
      <LevelHeading/>
      <button class="small" on.click={@is_picking = true}>
        <Icon name={icons.layout_grid}/>"Levels"
      </button>
      <Tally/>
    </div>
    <div class="picture"><Stage key={session.level_index}/></div>
    <div class="controls">
      <Status/>
      if replay.is_on {
        <Playback/>
      } else {
        is_won = session.game.is_won()
        if is_won { <Result on.browse={@is_picking = true}/> } else { <FeedButtons/> }
        <Tools/>
        if not is_won { <PlanCard/> }
      }
    </div>
    if @is_picking { <LevelPicker on.close={@is_picking = false}/> }
  </main>
}
