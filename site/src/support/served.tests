// Lunches from the real kitchen that several files of tests use.
import ../kitchen
import ../lunch { Lunch }
import ../menu { Dish }

// Each dish has a sample, for a test that any of its lunches would suit.
const sample_seed = 7

pub fn sample_lunch(dish: Dish) -> Lunch { kitchen.serve(dish, sample_seed).lunch }
pub fn sample_link(dish: Dish) -> Text { "/?lunch={dish.name}&seed={sample_seed}" }

pub const toast_9 = "/?lunch=toast&seed=9"
pub const sandwich_1 = "/?lunch=sandwich&seed=1"
pub const pickled_14 = "/?lunch=pickled&seed=14"

// At this lunch, the resting knife loses, and wins once the guide is on.
pub const guided_win = "/?lunch=platter&seed=26"

// Three seconds apart, these give every control each of its jobs at that lunch and the next.
pub const every_press: List<Text> = [
  "Cut and weigh", "Cut 1", "Bread guide", "Cut and weigh", "Skip ahead", "Watch again",
  "Next lunch", "Bread guide", "Bread guide", "Cut and weigh", "Show answer", "Another helping",
]
