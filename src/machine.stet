// A machine as it was designed: its parts, how they're stacked and what each screw holds. The
// player can see all of this, and none of it says which screw is missing.

// A position in `Machine.parts`.
pub type PartId = Size

// A position in `Machine.holes`.
pub type HoleId = Size

pub type Motion = tilt | rock | shake

// A loose part can be told apart only by what it's made of.
pub table Material | sound: Str {
  metal            | "ping"
  plastic          | "clack"
  rubber           | "thud"
}

// Where a part is in the side view. Row 0 is on top, and the part takes up `left..right`.
pub data Place { row: Size, left: Size, right: Size } where left < right

pub data Part {
  name: Text,
  material: Material,
  seconds: Size,  // This is how long it takes to come off, and again to go back on.
  place: Place,
  pressed_by: List<PartId> = [],
}

// The screw in this hole holds `part` still against `motion`.
pub data Hole { part: PartId, motion: Motion }

pub data Machine { name: Text, parts: List<Part>, holes: List<Hole> }
  where every hole in holes { hole.part < parts.size },
    // The parts are listed from the top row down.
    every later in 0..parts.size {
      every earlier in 0..later { parts[earlier].place.row <= parts[later].place.row }
    },
    every part in parts {
      every presser in part.pressed_by {
        presser < parts.size and parts[presser].place.lies_on(part.place)
      }
    }

pub fn Place.covers(self, lower: Place) -> Bool {
  // One place covers another if it's higher up, and they share a column.
  claim result == (@row < lower.row and max(@left, lower.left) < min(@right, lower.right))

  @row < lower.row and @left < lower.right and lower.left < @right
}

// Returns whether this place covers `lower` from the row directly above it.
pub fn Place.lies_on(self, lower: Place) -> Bool { @row + 1 == lower.row and @covers(lower) }

pub fn Machine.covers(self, upper: PartId, lower: PartId) -> Bool {
  require upper < @parts.size and lower < @parts.size
  spec above = @parts[upper].place
  spec below = @parts[lower].place

  claim result
    == (above.row < below.row and max(above.left, below.left) < min(above.right, below.right))
  claim if result { upper < lower }

  @parts[upper].place.covers(@parts[lower].place)
}

// Returns the parts that can't come off until this one has, whether it covers them itself or not.
pub fn Machine.parts_buried_by(self, top: PartId) -> List<PartId> {
  claim every part in result { @buries(top, part) }
  claim every part in 0..@parts.size {
    if @buries(top, part) { result.has(part) }
  }

  var below = List<PartId>()
  for part in top + 1..@parts.size {
    if @covers(top, part) or below.any(between => @covers(between, part)) { below.push(part) }
  }

  below
}

// Says that `top` covers `part`, or buries something that does.
pub spec fn Machine.buries(self, top: PartId, part: PartId) -> Bool {
  decreases part

  top < part < @parts.size
    and (@covers(top, part)
      or any between in 0..part { @buries(top, between) and @covers(between, part) })
}

// Returns those of these holes that a part is in the way of.
pub fn Machine.holes_under(self, part: PartId, holes: [HoleId]) -> List<HoleId> {
  claim result == holes.filter(hole => @is_in_the_way(part, hole))

  below = @parts_buried_by(part)
  holes.filter(hole => below.has(@holes[hole].part))
}

// Says that a part has to come off before the screw can go in this hole.
pub spec fn Machine.is_in_the_way(self, part: PartId, hole: HoleId) -> Bool {
  hole < @holes.size and @buries(part, @holes[hole].part)
}

pub spec fn Machine.count_in_the_way(self, hole: HoleId) -> Int {
  range_list(0, @parts.size).count(part => @is_in_the_way(part, hole))
}

pub fn Machine.part_ids(self) -> List<PartId> {
  claim result.size == @parts.size
  claim every at, part in result { part == at }

  List.filled_by(@parts.size, part => part)
}

pub fn Machine.hole_ids(self) -> List<HoleId> {
  claim result.size == @holes.size
  claim every at, hole in result { hole == at }

  List.filled_by(@holes.size, hole => hole)
}
