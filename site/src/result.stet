// What the panel shows once a level is won.
import icons { Icon }
import ./levels { levels }
import ./progress
import ./records { most_stars, stars_for }
import ./session

pub view Stars(earned: Int) {
  <span class="stars" role="img" aria-label="{earned} of {most_stars} stars">
    for star in 0..most_stars { <Icon name={icons.star} class.earned={star < earned}/> }
  </span>
}

pub view Result(on.browse) {
  moves = session.game.moves.size

  <div class="result">
    <Stars earned={stars_for(moves, session.level.par())}/>
    if progress.best(session.level) is some(best) and best < moves {
      <p class="best">"Your best is {best}."</p>
    }
    if session.level_index + 1 < levels.size {
      <button class="primary" autofocus on.click={session.open(session.level_index + 1)}>
        "Next level"<Icon name={icons.arrow_right}/>
      </button>
    } else {
      <button class="primary" autofocus on.click={on.browse()}>"See all levels"</button>
    }
  </div>
}
