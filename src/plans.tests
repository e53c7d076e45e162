// Draws made-up days on plain plans, for the tests of the picture. read_map.tests reads them back.
import ./doors { Doors, Point }
import ./escort { BadgeRead, Crossing }
import ./floor_map { Day }
import ./palette { Ink }
import ./picture { Picture }

pub table Plan | width: picture.Side | height: picture.Side {
  least        | 100                 | 100
  small_square | 240                 | 240
  small        | 330                 | 250
  square       | 400                 | 400
  narrow       | 600                 | 270
  upright      | 500                 | 700
  medium       | 1000                | 700
  large        | 1200                | 800
  wide         | 1600                | 1000
  huge         | 2000                | 2000
}

// These have room for any Spot and its circle.
pub const roomy_plans: List<Plan> = [:small_square, :upright, :wide, :huge]
pub type RoomyPlan = Plan where roomy_plans.has(it)

// These go down to the least size that README.md allows, for doors at the edges and in the corners.
pub type TightPlan = Plan where it is :least | :narrow | :square | :medium

// The radius of a circle that isn't crowded.
pub fn Plan.radius(self) -> F32 { max(F32(min(@width, @height)) / 32, 8) }
pub fn Plan.whole_radius(self) -> Int { @radius().floor().to_int() else panic("it's finite") }

pub fn point(x: Int, y: Int) -> Point { Point { x, y } }

// A door's place, in pixels from the middle of the plan.
pub type Offset = Int where -70 <= it <= 70
pub data Spot { right: Offset, down: Offset, is_red: Bool }

// Smaller offsets, which make a crowd.
pub type Nearby = Int where -25 <= it <= 25
pub type Gap = Int where -30 <= it <= 30

pub fn Plan.point_of(self, spot: Spot) -> Point {
  point(@width / 2 + spot.right, @height / 2 + spot.down)
}

// Where a door is, across the plan or down it. It's measured from an edge, in quarters of a radius.
pub type Inset = Int where 0 <= it <= 5
pub type Place = middle | from_start(Inset) | from_end(Inset)

pub fn Plan.point_at(self, across: Place, down: Place) -> Point {
  [x, y] = [(across, @width), (down, @height)].map(((place, size)) => match place {
    :middle => size / 2
    :from_start(inset) => inset * @whole_radius() / 4
    :from_end(inset) => size - 1 - inset * @whole_radius() / 4
  }) else panic("a point has two coordinates")

  Point { x, y }
}

// A visitor's read of the door at this point. It's red if they had no escort.
pub data Visit { visitor: Text, ink: Ink, point: Point, is_red: Bool = false }

// A read at this door by the owner of each ink.
pub fn crowd_at(door: Point, inks: [Ink], is_red: Bool) -> List<Visit> {
  inks.map(ink => Visit { visitor: ink.name, ink, point: door, is_red })
}

// The plan is one shade of gray. The reads are all at one time, so nothing fades.
pub fn Plan.draw(self, visits: [Visit], shade: u8 = 255, is_numbered: Bool = false) -> Picture {
  positions = Map.of(visits, visit => ("{visit.point}", some(visit.point)))
  crossings = visits.map(visit => Crossing {
    entry: BadgeRead { time: 0, badge: visit.visitor, door: "{visit.point}" },
    is_escorted: not visit.is_red,
  })

  plan = Picture(@width, @height, List.filled(@width * @height * 3, shade))
  site = Doors { positions, plan_width: plan.width, plan_height: plan.height }
  inks = Map.of(visits, visit => (visit.visitor, visit.ink))
  floor_map.draw(plan, crossings, site, inks, Day { start: 0, end: 0 }, is_numbered)
}

pub fn samples_of(ink: Ink) -> [u8; 3] {
  [_, red, green, blue] = ink.hex.be_bytes()
  [red, green, blue]
}
