import shading { vec2 }
import ./palette { Ink }
import ./plans { RoomyPlan, Spot, Visit, samples_of }
import ./read_map

test "circles 30 pixels apart never touch, and only crowded ones shrink" (
  plan: RoomyPlan,
  spots: [Spot; 4],
) {
  points = Set.of(spots.map(spot => plan.point_of(spot))).keys()
  map = plan.draw(List.filled_by(points.size, at => Visit {
    visitor: "V{at}",
    ink: Ink.all[at],
    point: points[at],
  }))

  doors = points.map(point => point.center())
  side = F32(min(plan.width, plan.height))
  var outer_radii = List<F32>()
  for at, door in doors {
    radii = read_map.scan(map, door, 80, (x, y) => {
      is_outline = map.pixel(x, y) == samples_of(Ink.all[at])
      if is_outline { some((vec2(F32(x), F32(y)) - door).length()) } else { none }
    })

    outer_radii.push(radii.max() else 0)  // A door within a pixel or two may cover all of it.
    expect radii.all(radius => radius > 7.5)
    if doors.count(other => (other - door).length() < side / 8) == 1 {
      expect (radii.sum() / F32(radii.size) - plan.radius()).abs() < 0.5
    }
  }

  for at, door in doors {
    for other_at, other in doors[..at] {
      apart = (other - door).length()
      if apart >= 30 { expect outer_radii[at] + outer_radii[other_at] + 4 < apart }
    }
  }
}
