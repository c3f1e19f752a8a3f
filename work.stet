// The limits on the work for one shot, so that none holds up the firmware. A step looks at one
// patch.

must not panic

// A shot searches for its best fit at the target's own speed, and then over the whole range if that
// found none. Then it searches for its lowest score, its highest score and its farthest point.
const max_searches = 5

// The longest searches follow a thin strip of places that just fail to fit, at two or three steps
// to the micrometre. On a 122 cm face with a range of 3%, those take up to about 300,000.
pub const max_search_steps = 1_000_000

// A usual search takes a few hundred, so one only turns careful after this many of its steps.
pub const quick_search_steps = 100_000

// A doubtful shot then takes up to this many in all, to sample places for its confidence.
pub const max_sampling_steps = 100_000

// This is README.md's limit for a whole shot.
expect max_searches * max_search_steps + max_sampling_steps == 5_100_000
