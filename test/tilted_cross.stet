// A cross with one stroke tilted by a second of arc, so that its crossing has 120,960 terms.
import cyclotomic { Segment }
import /tests/places { at }

pub const flat: Segment = Segment(at(-2, 0), at(2, 0))
pub const tilted: Segment = Segment(at(0, -1), at(0, -1).add(at(0, 2).rotate(1, 1_296_000)))
