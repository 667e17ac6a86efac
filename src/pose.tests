import ./grid { Side }
import ./helpers { square }

// Returns the squares that the bottom robot's arm covers.
fn covered(parts: [Part], settings: [Setting], others: [Square] = []) -> Text {
  pose = of_settings(Arm.assemble(parts), settings)
  trace(Side.bottom.stand, pose, others).map(each => each.name()).join(" ")
}

const elbow: List<Part> = [:slider, :hinge, :rod2, :gripper]

expect covered(elbow, [:point(:left), :slide(3), :point(:up)]) == "f11 e11 d11 c11 c10 c9"
expect covered(elbow, [:point(:right), :slide(1), :point(:right)]) == "f11 g11 h11 i11"
expect covered([:rod1, :rod1, :gripper], [:point(:up)]) == "f11 f10 f9"

test "an arm stays on the bench, and clear of posts and stands" {
  expect covered(elbow, [:point(:down), :slide(1), :point(:left)]) fails Collision.edge
  expect covered([:rod4, :gripper], [:point(:up)]) fails Collision.solid(_)
  expect covered(elbow, [:point(:left), :slide(1), :point(:right)]) fails Collision.solid(_)
}

test "an arm can't double back on itself" {
  expect covered(elbow, [:point(:left), :slide(3), :point(:right)]) fails Collision.own_arm(_)
}

test "another arm blocks the middle of a rod, a hinge or the tip, but not a square beside them" {
  settings: List<Setting> = [:point(:left), :slide(3), :point(:up)]
  in_the_way = square(each("e11", "c11", "c10", "c9"))
  expect covered(elbow, settings, [in_the_way]) fails Collision.other_arm(_)
  expect covered(elbow, settings, [square("c8"), square("d10")]).ends_with("c9")
}

test "each joint needs one setting of its own kind" {
  wrong: List<List<Setting>> = [
    [],
    [:point(:left)],
    [:point(:left), :slide(1)],
    [:slide(1), :slide(1), :point(:up)],
    [:point(:left), :point(:up), :slide(1)],
    [:point(:left), :slide(1), :slide(1)],
    [:point(:left), :slide(0), :point(:up)],
    [:point(:left), :slide(4), :point(:up)],
    [:point(:left), :slide(1), :point(:up), :slide(2)],
  ]
  for settings in wrong { expect covered(elbow, settings) fails WrongSettings {} }
}
