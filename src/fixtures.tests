// Values that the tests of several modules share.
import ./mirrors { DampingPercent, Hertz, Mirror, Mirrors, Response }
import ./samples { Color }

pub const points_per_second = 30_000

pub fn mirror(hertz: Hertz, damping_percent: DampingPercent) -> Mirror {
  Mirror(Response { hertz, damping_percent }, points_per_second)
}

pub fn matched_mirrors(hertz: Hertz, damping_percent: DampingPercent) -> Mirrors {
  Mirrors { x: mirror(hertz, damping_percent), y: mirror(hertz, damping_percent) }
}

pub const red = Color { red: 255, green: 0, blue: 0 }
pub const green = Color { red: 0, green: 255, blue: 0 }
pub const blue = Color { red: 0, green: 0, blue: 255 }
