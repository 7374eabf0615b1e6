// What the machine's time goes on, apart from the iterations, whose cost the timings show.

// A year's nanoseconds fit easily in an Int.
pub type Cost = Duration where 0s <= it <= 8760h, "has to be from 0s to 8760h"

// Each is the cost of one unit by itself, without the units within it.
pub data Costs { build: Cost, boot: Cost, run: Cost }
