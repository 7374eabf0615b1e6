// A simulated machine, on which an iteration's time depends on its run's place in the boot, and on
// its own place in that run. For noise at every level and no such pattern, see fixtures.simulated.
import random { Rng }
import ./fixtures { boot_of, side_of }
import ./timings { Boot, Build, Side }

// Has the times of a boot's first run, of its second and so on. Further runs go as the last did,
// and a run's further iterations take as long as its last.
pub data Machine { courses: List<List<F64>> }

// Returns a machine on which every run takes this course.
pub fn on_course(course: [F64]) -> Machine { Machine { courses: [course] } }

// Returns one whose iterations take 1s, after `slow` that take `seconds`.
pub fn opening_with(slow: Size, seconds: F64) -> Machine {
  on_course(List.filled(slow, seconds) + [1.0])
}

// Returns a machine on which every run takes the course of this one's first, but each at its own
// pace.
pub fn Machine.with_run_paces(self, paces: [F64]) -> Machine {
  Machine { courses: paces.map(pace => @courses[0].map(seconds => pace * seconds)) }
}

pub fn Machine.run(self, length: Int, place: Int = 0) -> List<F64> {
  course = @courses[min(place, @courses.size - 1)]
  List.filled_by(length, at => course[min(at, course.size - 1)])
}

// Returns a boot with runs of these lengths.
pub fn Machine.boot(self, lengths: [Int]) -> Boot {
  boot_of(List.filled_by(lengths.size, place => @run(lengths[place], place)))
}

// The layout has, for each build and boot, the lengths of its runs.
pub fn Machine.side(self, layout: [List<List<Int>>]) -> Side {
  Side { builds: layout.map(boots => Build { boots: boots.map(lengths => @boot(lengths)) }) }
}

// Each boot and each iteration is off by a normal error, with these standard deviations.
pub data NoisyMachine { exact: Machine, boots: F64, iterations: F64 }

pub fn Machine.with_noise(self, boots: F64, iterations: F64) -> NoisyMachine {
  NoisyMachine { exact: self, boots, iterations }
}

// Its runs open with `slow` iterations that take half as long again as the rest.
pub fn cold_machine(slow: Size) -> NoisyMachine { opening_with(slow, 1.5).with_noise(0.01, 0.01) }

pub fn NoisyMachine.boot(self, lengths: [Int], edit rng: Rng) -> Boot {
  pace = 1.0 + @boots * rng.normal()
  boot_of(List.filled_by(lengths.size, place => {
    @exact.run(lengths[place], place).map(seconds => seconds * (pace + @iterations * rng.normal()))
  }))
}

// Returns a side with one build. The layout has, for each boot, the lengths of its runs.
pub fn NoisyMachine.side(self, layout: [List<Int>], edit rng: Rng) -> Side {
  side_of(layout.map(lengths => @boot(lengths, edit rng)))
}

// Returns the layout of boots that all have the same shape.
pub fn alike(boots: Int, runs: Int, length: Int) -> List<List<Int>> {
  List.filled(boots, List.filled(runs, length))
}

// Returns the layout of boots that each have one run, of these lengths.
pub fn one_run_each(lengths: [Int]) -> List<List<Int>> {
  lengths.map(length => List.filled(1, length))
}
