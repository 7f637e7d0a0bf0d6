// How parts, holes, times and lists are written.
import unicode/wrapping
import ./machine { HoleId, Machine, PartId }

pub fn letter(part: PartId) -> Text { "{Char(u8('A' + part))}" }

// As in "C bell".
pub fn part_name(machine: Machine, part: PartId) -> Text {
  "{letter(part)} {machine.parts[part].name}"
}

// As in "C2", for the second screw of part C.
pub fn hole_name(machine: Machine, hole: HoleId) -> Text {
  part = machine.holes[hole].part
  "{letter(part)}{machine.holes[..hole].count(earlier => earlier.part == part) + 1}"
}

pub fn part_names(machine: Machine, parts: [PartId]) -> Text {
  series(parts.map(part => part_name(machine, part)), "and")
}

pub fn hole_names(machine: Machine, holes: [HoleId]) -> Text {
  series(holes.map(hole => hole_name(machine, hole)), "or")
}

// As in "a, b and c".
pub fn series(items: [Text], conjunction: Str) -> Text {
  if items.size < 2 { return items.join("") }
  "{items[..items.size - 1].join(", ")} {conjunction} {items[items.size - 1]}"
}

pub fn clock(seconds: Int) -> Text { "{seconds / 60}:{(seconds % 60).zero_pad(2)}" }

// Breaks ASCII text into lines that fit an 80-column terminal, after an indent.
pub fn paragraph(text: Str, indent: Str = "") -> Text {
  wrapping
    .at_spaces(text, F64(78 - indent.size), word => F64(word.size))
    .map(line => "{indent}{line}")
    .join("\n")
}

expect series([], "and") == ""
expect series(["a"], "and") == "a"
expect series(["a", "b", "c"], "or") == "a, b or c"
expect clock(5) == "0:05" and clock(3600) == "60:00"
