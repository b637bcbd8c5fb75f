// Think of a course's material as laid along a ruler that's marked in grains of credit. Each of its
// lines covers one stretch, so two halves lie end to end, and a repeat lies over what it repeats.
import ./grade { Priority }

// A line that covers the grains from `from` up to `to`.
pub trait Laid {
  id(self) -> Int
  from(self) -> Int
  to(self) -> Int
  priority(self) -> Priority
}

pub fn overlap<T: Laid>(a: T, b: T) -> Bool {
  a.id() != b.id() and a.from() < b.to() and b.from() < a.to()
}

pub fn has_overlap<T: Laid>(lines: [T]) -> Bool { lines.any(a => lines.any(b => overlap(a, b))) }

pub fn is_covered<T: Laid>(lines: [T], grain: Int) -> Bool {
  lines.any(line => line.from() <= grain < line.to())
}

// Every place where one of the lines begins or ends.
pub fn edges<T: Laid>(lines: [T]) -> List<Int> { lines.flat_map(line => [line.from(), line.to()]) }

pub fn has_priority<T: Laid>(line: T, least: Priority) -> Bool {
  Int(line.priority()) >= Int(least)
}

pub fn at_least<T: Laid + Copy>(lines: [T], least: Priority) -> List<T> {
  lines.filter(line => has_priority(line, least))
}
