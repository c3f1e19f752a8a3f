// What an archer is promised, from the firmware's setup to the scoreboard.

part of archery

// An arrow on the face that was timed as well as the setup says is never thrown out. Unless a judge
// is called, it gets every ring that its shaft touches, and no points from a ring that it doesn't.
pub proof fn no_archer_is_wronged(setup: Setup, arrow: Point, struck_ns: Int, arrivals: Arrivals) {
  spec shaft = setup.shaft_diameter_um

  require face.touches(shaft, arrow, setup.face_diameter_um)

  claim if Target.new(setup) returns target and was_timed_well(setup, arrow, struck_ns, arrivals) {
    shot = target.score(arrivals)
    is_enough = every ring in setup.rings {
      if face.touches(shaft, arrow, ring.diameter_um) { shot.score >= ring.points }
    }

    is_earned = shot.score == 0 or any ring in setup.rings {
      face.touches(shaft, arrow, ring.diameter_um) and shot.score == ring.points
    }

    shot.verdict is :needs_judge or (shot.verdict is :clear and is_enough and is_earned)
  }
}

// In the time until each microphone heard it, give or take the uncertainty, sound covers the
// distance to that microphone. Both sides are in picometres.
spec fn was_timed_well(setup: Setup, arrow: Point, struck_ns: Int, arrivals: Arrivals) -> Bool {
  every i in 0..4 {
    flight = arrivals[i] - struck_ns
    any microphone: Point {
      is_at(setup.microphones[i], microphone)
        and (flight - setup.timing_uncertainty_ns) * setup.sound_speed_mm_per_s
          <= arrow.sixteenths_to(microphone) * 62_500
          <= (flight + setup.timing_uncertainty_ns) * setup.sound_speed_mm_per_s
    }
  }
}
