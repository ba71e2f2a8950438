// Records how each shift ends, and knows the best result of the one that's showing.
import ./play
import ./saved

pub live best = saved.best(play.current.number)

// A tab that ends another shift in the same moment may write over this result, so it's put back.
task record_result {
  run while play.phase is :over(_)
  restart on play.current.number, play.current.game.stars(), @best

  saved.save_best(play.current.number, play.current.game.stars())
}
