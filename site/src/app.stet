// The Caterpillar Bridge: the page's layout.
import ./commands
import ./controls { FeedButtons, Tools }
import ./stage { Stage }
import ./status { LevelHeading, Status, Tally }

view Page() {
  <main class="dark" on.keydown={commands.hear(event)}>
    <header>
      <h1>"The Caterpillar Bridge"</h1>
    </header>
    <div class="about"><LevelHeading/><Tally/></div>
    <div class="picture"><Stage/></div>
    <div class="controls">
      <Status/>
      <FeedButtons/>
      <Tools/>
    </div>
  </main>
}
