// Which way round the sweep is shown. This only reads the play, so it can't change a try or a star.
import ./cut { Cut, Line }
import ./half_turn { half_turned, lies_back_along }
import ./kitchen { Serving }
import ./play { Play }
import ./scales { score }

// The sweep ends with Mo on the side that she had in the picked try.
pub fn as_shown(serving: Serving, play: Play) -> List<Cut> {
  claim result.size == serving.sweep.size
  claim if would_end_backward(serving, play) {
    every step in 0..result.size {
      result[step] is :line(shown)
        and serving.sweep[step] is :line(line)
        and lies_back_along(shown, line)
    }
  } else {
    result == serving.sweep
  }

  :line(knife) = play.picked_try()?.cut else return serving.sweep
  :line(answer) = serving.lunch.answer else return serving.sweep
  if knife.dx * answer.dx + knife.dy * answer.dy >= 0 { return serving.sweep }
  serving.sweep.map(cut => {
    :line(line) = cut else panic("a sweep that ends in a line has only lines")
    Cut.line(half_turned(line, serving.lunch.portions))
  })
}

spec fn would_end_backward(serving: Serving, play: Play) -> Bool {
  not play.round.tries.is_empty()
    and play.round.tries[play.picked].cut is :line(knife)
    and serving.sweep.last() is some(:line(end))
    and is_over_90_degrees(knife, end)
}

// By Pythagoras, an angle is obtuse when the square on the far side exceeds the other two together.
spec fn is_over_90_degrees(first: Line, second: Line) -> Bool {
  square_on(first.dx - second.dx, first.dy - second.dy)
    > square_on(first.dx, first.dy) + square_on(second.dx, second.dy)
}

spec fn square_on(across: Int, down: Int) -> Int { across * across + down * down }

pub proof fn it_ends_the_players_way_round(serving: Serving, play: Play, knife: Line) {
  require serving.lunch.answer.tool() == :knife
  require not play.round.tries.is_empty() and play.round.tries[play.picked].cut == :line(knife)
  claim if as_shown(serving, play) returns shown {
    shown.last() is some(:line(end)) and not is_over_90_degrees(knife, end)
  }
}

// Either way round, the green cut keeps the bread halved to the crumb, and scores the same.
pub proof fn it_is_as_fair_either_way_round(serving: Serving, play: Play, step: Size) {
  require step < serving.sweep.size
  claim if as_shown(serving, play) returns shown {
    serving.lunch.bread().split(shown[step]).mo == 450
      and score(serving.lunch.portions, shown[step])
        == score(serving.lunch.portions, serving.sweep[step])
  }
}
