import ./cut { Tool }
import ./support/heaps { corner_ring, heaped_pickled, heaped_toast, upright }

// Only the middle one is fair, for either tool. There are enough others to use up the cutter's
// tries.
table Place | distance: Int {
  nearest   | 500
  nearer    | 1200
  near      | 1500
  middle    | 2500
  far       | 3500
  farthest  | 3600
}

type Step =
  | cut_at(Place)
  | cut_and_wait(Place)
  | wait
  | press_answer
  | look_back(u8)
  | switch_guide(Bool)

// README.md's rules for tries, the guide, the answer and stars, without any of the page's code.
type Model {
  tries: Int,
  is_busy: Bool = true,
  made: List<Place> = [],
  has_seen_answer: Bool = false,
  stars: Int = 0,
  is_guide_on: Bool = false,
  has_had_guide: Bool = false,
  picked: Place? = none,
}

fn Model.cut_at(edit self, place: Place) -> Bool {
  if @is_busy or @has_seen_answer or @made.has(place) { return false }
  if @is_guide_on and place is not (:nearer | :near | :middle) { return false }
  @made.push(place)
  @picked = place
  @is_busy = true
  if place == :middle {
    @stars = if @made.size == 1 { 3 } else if @made.size == @tries { 1 } else { 2 }
    if @has_had_guide and @stars > 1 { @stars -= 1 }
  }

  true
}

fn Model.switch_guide(edit self, is_on: Bool) {
  if @has_seen_answer or @stars > 0 or @made.size == @tries { return }
  @is_guide_on = is_on
  if is_on { @has_had_guide = true }
}

fn Model.wait(edit self) {
  @is_busy = false
  if @stars > 0 or @made.size == @tries { @has_seen_answer = true }
}

fn cut_with(tool: Tool, place: Place) -> Cut {
  if tool == :knife { upright(place.distance) } else { corner_ring(place.distance) }
}

test "play follows a plain model of the rules" (tool: Tool, steps: List<Step>) {
  lunch = if tool == :knife { heaped_toast.checked() } else { heaped_pickled.checked() }
  var play = Play(lunch), model = Model { tries: if tool == :knife { 3 } else { 5 } }
  for step in steps {
    if step is :cut_at(place) | :cut_and_wait(place) {
      expect play.make_cut(cut_with(tool, place)) == model.cut_at(place)
    }

    if step is :wait | :cut_and_wait(_) {
      play.end_animation()
      model.wait()
    }

    if step == :press_answer {
      play.toggle_sweep()
      model.has_seen_answer = true
    }

    if step is :look_back(box) and not model.made.is_empty() {
      index = Int(box) % model.made.size
      play.look_back(index)
      model.picked = model.made[index]
      model.switch_guide(false)
    }

    if step is :switch_guide(is_on) {
      play.switch_guide(is_on)
      model.switch_guide(is_on)
    }

    expect (play.round.guide == :switched_on) == model.is_guide_on
    expect play.picked_try()?.cut == model.picked.map(place => cut_with(tool, place))
    expect play.round.tries_left() == model.tries - model.made.size
    expect play.round.stars() == model.stars
    expect play.is_answer_shown() == model.has_seen_answer
  }
}
