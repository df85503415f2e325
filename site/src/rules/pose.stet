// What sitters do, and how they hold themselves while they do it.

pub table Activity | seconds: F64 {
  watch            | 3.1
  look_left        | 2.3
  look_right       | 2.3
  snack            | 3.4
  slouch           | 3.7
  stretch          | 2.9
  bounce           | 2.4
  doze             | 6.0
}

pub data Pose {
  // The body leans left at -1, and right at 1.
  tilt: F64 = 0.0,
  // The head is turned this many radians from the television, toward the sofa's right arm.
  gaze: F64 = 0.0,
  eyes: F64 = 1.0,
  arms_up: F64 = 0.0,
  snacking: F64 = 0.0,
  hop: F64 = 0.0,
  // How hard the body bears on the cushion, and how far forward.
  press: F64 = 1.0,
  sprawl: F64 = 0.0,
}

pub Pose is vector

// The pose some seconds into an activity, for someone whose snacks are on the side given.
pub fn pose_for(activity: Activity, seconds: F64, snack_side: F64) -> Pose {
  match activity {
    :watch => Pose { gaze: 0.12 * (seconds * 2.0).sin() }
    :look_left => Pose { gaze: -0.85, tilt: -0.15 }
    :look_right => Pose { gaze: 0.85, tilt: 0.15 }
    :snack => Pose { tilt: snack_side, gaze: 1.3 * snack_side, snacking: 1.0, press: 1.35 }
    :slouch => Pose { tilt: -0.8 * snack_side, gaze: -0.3 * snack_side, sprawl: 0.4 }
    :stretch => Pose { eyes: 0.0, arms_up: 1.0, press: 1.25, sprawl: 1.0 }
    :doze => Pose { eyes: 0.0, tilt: 0.25, press: 1.0 + 0.12 * (seconds * 2.1).sin(), sprawl: 0.5 }
    :bounce => {
      swing = (seconds * 7.85).sin()
      Pose { hop: 2.0 * max(swing, 0.0), press: 1.2 - 1.6 * swing, sprawl: 0.6 }
    }
  }
}
