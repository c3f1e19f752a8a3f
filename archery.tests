// The ten rings of a 122 cm face.
const ten_rings: List<Ring> =
  List.filled_by(10, i => Ring { diameter_um: 122_000 * (i + 1), points: u16(10 - i) })

fn club_setup() -> Setup {
  Setup { rings: ten_rings, face_diameter_um: 1_260_000, shaft_diameter_um: 6_000 }
}

fn with_rings(rings: [(Int, u16)]) -> Target {
  listed = rings.map(((diameter_um, points)) => Ring { diameter_um, points })
  Target.new(Setup { ..club_setup(), rings: listed })
}

test "a face and a shaft need a size" {
  bad = each(Int.min_value(), -1, 0, max_length_um + 1)
  expect Target.new(Setup { ..club_setup(), face_diameter_um: bad }) fails :face_diameter
  expect Target.new(Setup { ..club_setup(), shaft_diameter_um: bad }) fails :shaft_diameter
}

test "rings go outward, fit on the face, and never gain in value" {
  expect with_rings([(50_000, 10), (100_000, 10), (1_260_000, 0)]) succeeds
  expect with_rings([(0, 10)]) fails :ring_diameter
  expect with_rings([(1_260_001, 10)]) fails :ring_diameter
  expect with_rings([(100_000, 10), (100_000, 9)]) fails :ring_diameter
  expect with_rings([(100_000, 9), (200_000, 10)]) fails :ring_points
}

test "a face has from one ring to max_rings" {
  rings = List.filled_by(max_rings + 1, i => (1_000 * (i + 1), u16(1)))
  expect with_rings(rings[..0]) fails :ring_count
  expect with_rings(rings[..each(1, max_rings)]) succeeds
  expect with_rings(rings) fails :ring_count
}
