// The types that tests draw their inputs from. A test gives the largest value where it uses one.

pub type UpTo<most> = Int where 1 <= it <= most
pub type Several<T, most> = List<T> where 1 <= it.size <= most

// A whole number of seconds.
pub type Time = UpTo<100>

// The times of a run's first iterations, or of a boot's first runs.
pub type Course = Several<Time, 12>

// For each build and boot, the lengths of its runs.
pub type Layout<longest> = Several<Several<Several<UpTo<longest>, 4>, 4>, 4>

pub fn in_seconds(times: [Time]) -> List<F64> { times.map(time => F64(time)) }

pub fn lengths_of<longest>(layout: Layout<longest>) -> List<List<List<Int>>> {
  layout.map(boots => boots.map(runs => runs.map(length => Int(length))))
}
