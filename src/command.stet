// Reads what the player types. Case and extra spaces don't matter.
import ./bench { Move }
import ./factory { Difficulty }
import ./machine { HoleId, Machine, Motion, PartId }
import ./words

pub type Command =
  | move(Move)
  | close
  | look
  | notes
  | hint
  | review
  | give_up
  | next(Difficulty?)
  | help
  | quit
  | nothing

pub table Mistake    | message: Str {
  unknown_command    | "That isn't a command. Type help for the list."
  unknown_part       | "Name one part in the diagram, by its letter or its name, as in: off A"
  unknown_hole       | "Name one hole in the chart, by its letter and number, as in: fit E1"
  unknown_difficulty | "Type next by itself, or with easy, medium or hard."
}

pub fn parse(machine: Machine, line: Str) -> Command {
  typed = line.lower_ascii().words().map(word => "{word}")
  if typed.is_empty() { return :nothing }
  verb = typed[0]
  rest = typed[1..].join(" ")
  match verb {
    "off" | "remove" => :move(:take_off(find_part(machine, rest)))
    "on" | "replace" => :move(:put_on(find_part(machine, rest)))
    "fit" | "try" => :move(:fit(find_hole(machine, rest)))
    "next" if rest.is_empty() => :next(none)
    "next" => :next(Difficulty.from_name(rest) else fail Mistake.unknown_difficulty)
    else => parse_fixed(typed.join(" ")) else fail Mistake.unknown_command
  }
}

fn parse_fixed(phrase: Str) -> Command? {
  if Motion.from_name(phrase) is some(motion) { return :move(:listen(motion)) }
  match phrase {
    "close" | "reassemble" => :close
    "look" => :look
    "notes" => :notes
    "hint" => :hint
    "review" => :review
    "give up" => :give_up
    "help" | "?" => :help
    "quit" | "exit" => :quit
    else => none
  }
}

fn find_part(machine: Machine, typed: Str) -> PartId {
  machine.part_ids().find_where(part => {
    [words.letter(part), machine.parts[part].name, words.part_name(machine, part)].any(
      name => name.equals_no_case_ascii(typed)
    )
  }) else fail Mistake.unknown_part
}

fn find_hole(machine: Machine, typed: Str) -> HoleId {
  machine.hole_ids().find_where(hole => words.hole_name(machine, hole).equals_no_case_ascii(typed))
    else fail Mistake.unknown_hole
}
