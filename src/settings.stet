// How the maintainer wants every benchmark to be judged.
import ./interval { Method }
import ./verdict { Tolerance }
import ./warmup { Policy }

// How many reports the maintainer means to consult for one patch.
pub type Looks = Int where 1 <= it <= 100

pub data Settings {
  warmup: Policy,
  method: Method,
  tolerance: Tolerance,
  gate: Looks? = none,  // the number of looks, if the whole patch is judged
}

pub fn Settings.is_gated(self) -> Bool { @gate is not none }
