// Parts, and the arms that are assembled from them.

pub const max_parts = 8

// An arm lasts for this many turns, less one for each of its parts.
const base_life = 14

// `shortest` and `longest` are how many squares a part spans.
pub table Part | symbol: Str | shortest: Int | longest: Int {
  rod1         | "1"         | 1             | 1
  rod2         | "2"         | 2             | 2
  rod3         | "3"         | 3             | 3
  rod4         | "4"         | 4             | 4
  slider       | "S"         | 1             | 3
  hinge        | "H"         | 0             | 0
  gripper      | "G"         | 0             | 0
}

// Reads a part's name or its symbol, in lower case.
pub fn Part.parse(word: Str) -> Part? {
  Part.all.first_where(part => word == part.name or word == part.symbol.lower_ascii())
}

pub fn Part.is_segment(self) -> Bool { @longest > 0 }

// The parts are listed from the shoulder to the tip.
pub type Arm { pub readonly parts: List<Part> }
  // However it was made, an arm ends in a gripper, and can be fitted by a robot that has its parts.
  claim is_well_made(@parts)

pub type Flaw = no_gripper | gripper_before_tip | no_segment | idle_hinge | too_many_parts

pub fn Arm.assemble(parts: [Part]) -> Arm fails Flaw {
  claim succeeds == is_well_made(parts)
  claim if succeeds { result.parts == parts }

  if not parts.has(:gripper) { fail Flaw.no_gripper }
  if parts.size > max_parts { fail Flaw.too_many_parts }
  body = parts[..parts.size - 1]
  if body.has(:gripper) { fail Flaw.gripper_before_tip }
  if not body.any(part => part.is_segment()) { fail Flaw.no_segment }
  for at, part in body {
    if part is :hinge and not (at > 0 and parts[at + 1].is_segment()) { fail Flaw.idle_hinge }
  }

  Arm { parts }
}

// An arm has up to 8 parts and ends in its one gripper, and each hinge goes between rods or
// sliders.
pub spec fn is_well_made(parts: [Part]) -> Bool {
  2 <= parts.size <= 8 and parts[parts.size - 1] is :gripper and every at in 0..parts.size - 1 {
    match parts[at] {
      :gripper => false
      :hinge => at > 0 and parts[at - 1] is not :hinge and parts[at + 1] is not :hinge | :gripper
      else => true
    }
  }
}

// Every robot starts with this arm, which can't reach a prize.
pub fn Arm.starter() -> Arm { Arm { parts: [:slider, :hinge, :rod2, :gripper] } }

// Returns how many turns this arm lasts once it's fitted.
pub fn Arm.life(self) -> Int { base_life - @parts.size }
