// Compares the chart with a plain survey of the game, at every position of every level.
import ./levels { levels }
import ./testing/survey { survey_of }

test "the chart knows whether the level can be won, from every position" {
  start = Game.start(levels[each(0..levels.size)]) else panic("the level can't start")
  (chart, survey) = (Chart(start), survey_of(start))
  for i, is_winnable in survey.winnable() {
    expect chart.can_be_won(survey.games[i]) == is_winnable
  }
}
