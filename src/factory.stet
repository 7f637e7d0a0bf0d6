// Builds the job for a number and a difficulty. The same two always give the same job.
import random { Rng }
import ./catalog
import ./job { Job }
import ./machine { Hole, Machine, Material, Motion, Part, PartId, Place }

pub type Difficulty = easy | medium | hard

// Every row is this many columns wide.
pub const columns = 13

const min_part_columns = 3

// How many parts each row has, from the top down.
fn row_sizes(difficulty: Difficulty) -> List<Int> {
  match difficulty {
    :easy => [3, 4]
    :medium => [4, 3, 4]
    :hard => [4, 4, 3, 4]
  }
}

pub fn new_job(number: Int, difficulty: Difficulty) -> Job {
  var rng = random.stream(number, Int(difficulty))
  machine = design(edit rng, difficulty)

  // This comes last, so that the design gives nothing away, and every hole is as likely.
  missing = rng.below(machine.holes.size)
  Job.new(machine, missing)
}

fn design(edit rng: Rng, difficulty: Difficulty) -> Machine {
  product = catalog.products[rng.below(catalog.products.size)]
  var covers = product.cover_names(), inner_parts = product.inner_parts()
  rng.shuffle(edit covers)
  rng.shuffle(edit inner_parts)

  var parts = List<Part>(), holes = List<Hole>()
  for row, places in lay_out(edit rng, difficulty) {
    for place in places {
      // The outer covers clip on and have no screws, so every job needs at least one part off.
      if row == 0 {
        name = covers.pop() else panic("a product has enough covers")
        parts.push(Part { name, material: :plastic, seconds: removal_seconds(edit rng), place })
        continue
      }

      (name, material) = inner_parts.pop() else panic("a product has enough parts")
      for motion in choose_motions(edit rng) { holes.push(Hole { part: parts.size, motion }) }
      pressed_by = choose_pressers(edit rng, parts, place)
      parts.push(Part { name, material, seconds: removal_seconds(edit rng), place, pressed_by })
    }
  }

  Machine { name: product.name, parts, holes }
}

// Each row bridges a seam of the one above it, since separate stacks make a dull search.
fn lay_out(edit rng: Rng, difficulty: Difficulty) -> List<List<Place>> {
  var rows = List<List<Place>>()
  for row, count in row_sizes(difficulty) {
    var places = divide_row(edit rng, row, count)
    while rows.last() is some(above) and not bridges_a_seam(places, above) {
      places = divide_row(edit rng, row, count)
    }

    rows.push(places)
  }

  rows
}

fn bridges_a_seam(row: [Place], above: [Place]) -> Bool {
  row.any(place => above.any(upper => place.left < upper.right < place.right))
}

// Fills a row with `count` parts of random widths.
fn divide_row(edit rng: Rng, row: Size, count: Int) -> List<Place> {
  var widths = List.filled(count, min_part_columns)
  for _ in 0..columns - count * min_part_columns { widths[rng.below(count)] += 1 }

  var places = List<Place>(), left = 0
  for width in widths {
    places.push(Place { row, left, right: left + width })
    left += width
  }

  places
}

fn removal_seconds(edit rng: Rng) -> Size { 15 * rng.between(2, 10) }

// A part has one screw or two, and they hold it against different motions.
fn choose_motions(edit rng: Rng) -> List<Motion> {
  count = if rng.chance(0.7) { 2 } else { 1 }
  rng.sample(Motion.all, count).sorted_by(motion => Int(motion))
}

// Most parts are pressed on by one of those that lie directly on them.
fn choose_pressers(edit rng: Rng, parts: [Part], place: Place) -> List<PartId> {
  var above = List<PartId>()
  for id, part in parts {
    if part.place.lies_on(place) { above.push(id) }
  }

  if rng.chance(0.7) { rng.sample(above, 1) } else { [] }
}
