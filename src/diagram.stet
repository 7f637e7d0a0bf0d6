// Draws the machine from the side, and the chart of what each screw holds.
import unicode
import ./bench { Bench }
import ./machine { HoleId, Motion, PartId, Place }
import ./words

// How many characters a column of the machine takes up, with the gap after a part.
const scale = 6

// A part lies under the ones that it overlaps, and "vvv" marks where one presses on it.
pub fn side_view(bench: Bench) -> Text {
  var lines = List<Text>()
  for row in bench.machine.part_ids().chunks_by(part => bench.machine.parts[part].place.row) {
    if not lines.is_empty() { lines.push(contacts(bench, row)) }
    boxes = row.map(part => box(bench, part))
    for line in 0..3 { lines.push(boxes.map(each_box => each_box[line]).join(" ")) }
  }

  // Parts that are off leave blank lines, which would only push the rest down the screen.
  lines.filter(line => not line.is_blank()).map(line => "{line.trim_end()}").join("\n")
}

// Returns a part's three lines.
fn box(bench: Bench, id: PartId) -> List<Text> {
  part = bench.machine.parts[id]
  width = (part.place.right - part.place.left) * scale - 1
  if bench.is_off[id] {
    blank = " ".repeat(width)
    return [blank, "  ({words.letter(id)} is off)".pad_end(width), blank]
  }

  [
    "+{"-".repeat(width - 2)}+",
    "| {words.part_name(bench.machine, id).pad_end(width - 4)} |",
    "+{" {words.clock(part.seconds)} -".pad_start(width - 2, '-')}+",
  ]
}

// Returns the line above a row, which marks each part that lies on one of the row's.
fn contacts(bench: Bench, row: [PartId]) -> Text {
  var line = ""
  for lower in row {
    part = bench.machine.parts[lower]
    for upper in bench.parts_over(lower) {
      place = bench.machine.parts[upper].place
      if not place.lies_on(part.place) { continue }
      mark = if part.pressed_by.has(upper) { "vvv" } else { " : " }
      line = line.pad_end(middle_of_overlap(place, part.place) - 1) + mark
    }
  }

  line
}

fn middle_of_overlap(a: Place, b: Place) -> Int {
  (max(a.left, b.left) + min(a.right, b.right)) * scale / 2 - 1
}

// Has a row for each part with one of these holes, and a column for each motion.
pub fn screw_chart(bench: Bench, holes: [HoleId]) -> Text {
  machine = bench.machine
  var rows: List<List<Text>> = [["Part", "Sound", "Tilt", "Rock", "Shake", "Pressed by"]]
  for own_holes in holes.chunks_by(hole => machine.holes[hole].part) {
    id = machine.holes[own_holes[0]].part
    var row: List<Text> = [words.part_name(machine, id), machine.parts[id].material.sound]
    for motion in Motion.all {
      hole = own_holes.first_where(own => machine.holes[own].motion == motion)
      row.push(if hole is some(found) { words.hole_name(machine, found) } else { "." })
    }

    if bench.is_off[id] {
      row.push("(this part is off)")
    } else if bench.is_pressed(id) {
      row.push(words.part_names(machine, machine.parts[id].pressed_by))
    }

    rows.push(row)
  }

  unicode.format_table(rows, []).trim_end()
}
