// What the panel shows once a level is won.
import icons { Icon }
import ./records { most_stars, stars_for }
import ./session
import ./trying

pub view Stars(earned: Int) {
  <span class="stars" role="img" aria-label="{earned} of {most_stars} stars">
    for star in 0..most_stars { <Icon name={icons.star} class.earned={star < earned}/> }
  </span>
}

pub view Result(on.browse) {
  moves = session.game.moves.size

  <div class="result">
    <Stars earned={stars_for(moves, session.level.par())}/>
    if session.best is some(best) and best < moves {
      <p class="best">"Your best is {best}."</p>
    }
    if session.playable.next() is some(next) {
      <Onward on.press={session.open(next)}>
        "Next level"<Icon name={icons.arrow_right}/>
      </Onward>
    } else if session.is_trying {
      <Onward on.press={trying.end()}>"Back to the workshop"</Onward>
    } else {
      <Onward on.press={on.browse()}>"See all levels"</Onward>
    }
  </div>
}

// It takes another button's place and focus, so while it fades in it ignores a press that was meant
// for that one.
view Onward(children: view(), on.press) {
  var has_arrived = false

  task arrive {
    await sleep(700ms)
    @has_arrived = true
  }

  <button class="primary" autofocus on.click={if @has_arrived { on.press() }}>
    children()
  </button>
}
