// What the menu remembers of the orders that have been served.
import json { Json }
import ./order { Dish }

pub data Stamps { fewest_moves: Map<Dish, Int> = Map(), chefs_choices: Int = 0 }
pub Stamps is Json

// `is_repeat` says that this very order was served before it was started again.
pub data Serving { dish: Dish?, moves: Int, is_repeat: Bool }

pub fn Stamps.record(edit self, serving: Serving) {
  // No stamp is lost or made worse.
  claim every dish, moves in old @fewest_moves {
    @fewest_moves.get(dish) is some(now) and now <= moves
  }

  claim if serving.dish is some(dish) {
    @fewest_moves.get(dish) is some(now) and now <= serving.moves
  }

  // The only new figure is this serving's own.
  claim every dish, moves in @fewest_moves {
    (old @fewest_moves).get(dish) == moves or (serving.dish == dish and serving.moves == moves)
  }

  claim @chefs_choices == old @chefs_choices + Int(serving.dish is none and not serving.is_repeat)

  if serving.dish is some(dish) {
    edit fewest = @fewest_moves.get_or_insert(dish, serving.moves)
    fewest = min(fewest, serving.moves)
  } else if not serving.is_repeat {
    @chefs_choices += 1
  }
}
