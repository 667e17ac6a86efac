// The arms that the computer knows how to build, and what each can reach.
import ./area { Area }
import ./arm { Arm, Part }
import ./grid { Prize, Side }
import ./reach

// `reaches` has an Area for each Side. `points` is what its prizes are worth in the first shift.
pub data Design { arm: Arm, reaches: List<Area>, points: Int }

const short: List<List<Part>> = [[:slider], [:rod1]]

// These can span the 5 squares to the row of the gold.
const long: List<List<Part>> = [
  [:slider, :slider],
  [:slider, :rod3],
  [:slider, :rod2],
  [:slider, :rod4],
  [:rod2, :rod3],
  [:rod1, :rod4],
]

// These can span only the 4 or 6 to a row of bronzes.
const off_center: List<List<Part>> = [
  [:slider, :rod1],
  [:rod1, :rod3],
  [:rod2, :rod2],
  [:rod2, :rod4],
  [:rod3, :rod3],
]

// These reach no prize, but they keep a robot in the game.
pub const stopgaps: List<Design> = family([[[:slider], [:rod2], [:rod1], [:rod3], [:rod4]]])

// The arms in a family have the same number of parts. Each steps aside to get past the post, and
// then turns toward the center. Those that turn once more can reach the gold.
pub const prize_families: List<List<Design>> = [
  family([short, [[:rod4]]]),
  family([short, long + off_center]),
  family([short, long, short]),
]

// Returns each arm that has one of the choices for every limb, with hinges between its limbs.
fn family(limbs: [List<List<Part>>]) -> List<Design> {
  var bodies = copy limbs[0]
  for choices in limbs[1..] {
    bodies = bodies.flat_map(body => choices.map(limb => body + [:hinge] + limb))
  }

  bodies.map(body => Design.of(Arm.assemble(body + [:gripper]) catch _ {
    panic("a flawed design")
  }))
}

fn Design.of(built: Arm) -> Design {
  Design {
    arm: built,
    reaches: Side.all.map(side => reach_of(built, side)),
    points: prizes_for(built).sum(prize => prize.points),
  }
}

// Returns the prizes that an arm can reach, which are alike from every side.
pub fn prizes_for(built: Arm) -> List<Prize> {
  tips = Set.of(reach.all(built, Side.bottom.stand, []).map(way => way.tip))
  tips.filter_map(tip => tip.prize())
}

// Returns the squares that an arm can end on when no other is in its way.
pub fn reach_of(built: Arm, side: Side) -> Area {
  Area.of(reach.all(built, side.stand, []).map(way => way.tip))
}
