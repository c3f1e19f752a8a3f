// Checks what the firmware passes in, and makes it into the library's own types. The first fault
// that's found is the one that's reported.

part of archery

fn read_microphones(setup: Setup) -> Microphones fails BadSetup {
  var places = [plane.centre; 4]
  for i, position in setup.microphones {
    places[i] = read_place(position) else fail :microphone_position
    if setup.microphones[..i].has(position) { fail :repeated_microphone }
  }

  speed = Speed.of(setup.sound_speed_mm_per_s) else fail :sound_speed
  uncertainty = Uncertainty.of(setup.timing_uncertainty_ns) else fail :timing_uncertainty
  spread = setup.speed_uncertainty_mm_per_s
  if not 0 <= spread <= min(speed - 1, max_sound_speed_mm_per_s - speed) { fail :speed_uncertainty }
  Microphones { places, speed, slowest: speed - spread, fastest: speed + spread, uncertainty }
}

fn read_place(position: Position) -> Point? {
  if not -max_length_um <= position.x_um <= max_length_um { return none }
  if not -max_length_um <= position.y_um <= max_length_um { return none }
  Point { x: position.x_um, y: position.y_um }
}

fn read_face(setup: Setup) -> Face fails BadSetup {
  diameter = positive_length(setup.face_diameter_um) else fail :face_diameter
  shaft = positive_length(setup.shaft_diameter_um) else fail :shaft_diameter
  if not 1 <= setup.rings.size <= max_rings { fail :ring_count }

  var slots = [face.Ring { diameter: 0, points: 0 }; max_rings]
  for i, ring in setup.rings {
    if not 0 < ring.diameter_um <= diameter { fail :ring_diameter }
    if i > 0 and ring.diameter_um <= setup.rings[i - 1].diameter_um { fail :ring_diameter }
    if i > 0 and ring.points > setup.rings[i - 1].points { fail :ring_points }
    slots[i] = face.Ring { diameter: ring.diameter_um, points: ring.points }
  }

  x_diameter = setup.x_ring_diameter_um
  if not 0 <= x_diameter < slots[0].diameter { fail :x_ring_diameter }
  Face { diameter, shaft, slots, ring_count: setup.rings.size, x_diameter }
}

fn positive_length(um: Int) -> Length? {
  if um > 0 { Length.of(um) } else { none }
}
