// Reads what the player types. Case and extra spaces don't matter.
import ./bench { Move }
import ./machine { HoleId, Machine, Motion, PartId }
import ./words

pub type Command = move(Move) | close | look | notes | hint | help | quit | nothing

pub table Mistake | message: Str {
  unknown_command | "That isn't a command. Type help for the list."
  unknown_part    | "Name one part in the diagram, by its letter or its name, as in: off A"
  unknown_hole    | "Name one hole in the chart, by its letter and number, as in: fit E1"
}

pub fn parse(machine: Machine, line: Str) -> Command {
  typed = line.lower_ascii().words().map(word => "{word}")
  if typed.is_empty() { return :nothing }
  verb = typed[0]
  rest = typed[1..].join(" ")
  match verb {
    "off" | "remove" => :move(:take_off(find_part(machine, rest)))
    "on" | "replace" => :move(:put_on(find_part(machine, rest)))
    "fit" | "try" => :move(:fit(find_hole(machine, rest)))
    else => parse_single_word(typed.join(" ")) else fail Mistake.unknown_command
  }
}

fn parse_single_word(word: Str) -> Command? {
  if Motion.from_name(word) is some(motion) { return :move(:listen(motion)) }
  match word {
    "close" | "reassemble" => :close
    "look" => :look
    "notes" => :notes
    "hint" => :hint
    "help" | "?" => :help
    "quit" | "exit" => :quit
    else => none
  }
}

fn find_part(machine: Machine, typed: Str) -> PartId {
  machine.part_ids().find_where(part => {
    [words.letter(part), machine.parts[part].name, words.part_name(machine, part)].any(
      name => name.equals_no_case_ascii(typed)
    )
  }) else fail Mistake.unknown_part
}

fn find_hole(machine: Machine, typed: Str) -> HoleId {
  machine.hole_ids().find_where(hole => words.hole_name(machine, hole).equals_no_case_ascii(typed))
    else fail Mistake.unknown_hole
}
