import ./playable { built_in }
import ./span { written }

fn saved_on_first(moves: Literal) -> Places {
  var places = Places {}
  places.keep("First Stretch", written(moves))
  places
}

test "a level opens after its saved moves, as far as they're allowed, unless they win" {
  (saved, expected): (Literal, Literal) =
    each(("", ""), ("--", "--"), ("---v-", "---"), ("----", ""), ("----^", ""))
  places = saved_on_first(saved)
  expect places.open(built_in[0]).game.moves == written(expected)
  expect places.open(built_in[1]).game.moves.is_empty()
}

test "what's saved reads back" (places: Places) {
  expect read_places(json.encode(places)) == places
}

test "an attempt that can't be read leaves the others" {
  damaged = each(`["up","sideways"]`, "7", "null", `{"up":[]}`)
  text = `{"moves":{"Humpback":` + damaged + `,"First Stretch":["straight"]}}`
  expect read_places(text) == saved_on_first("-")
}
