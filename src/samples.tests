// Generated conditions over four options, with a plain model of what each means.
import random
import ./formula { Machine }

pub type Part = pump | tank | motor | heater

pub type Sample =
  | always
  | impossible
  | has(Part)
  | lacks(Part)
  | opposite(Sample)
  | both(Sample, Sample)
  | either(Sample, Sample)
  | requires(Sample, Sample)
  | excludes(Sample, Sample)

pub fn Sample.text(self) -> Text {
  match self {
    :always => "always"
    :impossible => "never"
    :has(part) => part.name
    :lacks(part) => "no {part.name}"
    :opposite(inner) => "not {inner.text()}"
    :both(left, right) => "({left.text()} and {right.text()})"
    :either(left, right) => "({left.text()} or {right.text()})"
    :requires(left, right) => "({left.text()} requires {right.text()})"
    :excludes(left, right) => "({left.text()} excludes {right.text()})"
  }
}

pub fn Sample.allows(self, machine: Machine) -> Bool {
  match self {
    :always => true
    :impossible => false
    :has(part) => machine.has(part.name)
    :lacks(part) => not machine.has(part.name)
    :opposite(inner) => not inner.allows(machine)
    :both(left, right) => left.allows(machine) and right.allows(machine)
    :either(left, right) => left.allows(machine) or right.allows(machine)
    :requires(left, right) => if left.allows(machine) { right.allows(machine) } else { true }
    :excludes(left, right) => if left.allows(machine) { not right.allows(machine) } else { true }
  }
}

// Draws a sample that's nested at most `depth` deep.
pub fn draw(edit rng: random.Rng, depth: Size) -> Sample {
  if depth == 0 or rng.below(4) == 0 {
    part = Part.all[rng.below(Part.all.size)]
    return if rng.below(2) == 0 { :has(part) } else { :lacks(part) }
  }

  left = draw(edit rng, depth - 1)
  right = draw(edit rng, depth - 1)
  match rng.below(6) {
    0 => :either(left, right)
    1 => :requires(left, right)
    2 => :excludes(left, right)
    else => :both(left, right)
  }
}

pub fn all_machines() -> List<Machine> {
  List.filled_by(1 << Part.all.size, bits => {
    var machine = Machine()
    for part in Part.all {
      if (bits >> Int(part)) % 2 == 1 { machine.add(part.name) }
    }

    machine
  })
}

// Rules which say that a crowded machine has more boards than slots, and one board to a slot. So no
// machine is crowded, but that takes a solver very long to show.
pub fn crowding_rules(slots: Size) -> List<Text> {
  var rules = List<Text>()
  for board in 0..=slots {
    places = List.filled_by(slots, slot => "board{board} in{slot}")
    rules.push("crowded requires {places.join(" or ")}")
    for slot in 0..slots {
      earlier = List.filled_by(board, other => " or board{other} in{slot}")
      rules.push("board{board} in{slot} excludes never{earlier.join("")}")
    }
  }

  rules
}

// A list of variants. Its normal form doubles with each one, and is too large from 13 on.
pub fn pairs(count: Size) -> Text {
  List.filled_by(count, i => "model {i + 1} and market {i + 1}").join(" or ")
}

// A machine that has none of the options such as "model 1", up to `count`.
pub fn none_of(option: Str, count: Size) -> Text {
  List.filled_by(count, i => "no {option} {i + 1}").join(" and ")
}
