// An arctic fox, which gives the field its scale. It's too light to move a stone.
import math { tau }
import shading { Vec2, direction, exp, mix, modulo, noise, smoothstep, vec2 }
import ../rules/lattice

pub const print_count = 140
const stride = 1.1

// A frame adds nothing to an F32 that has grown large, so the counts start over. These paces are
// an even number, and a whole number of the legs' swings.
const seconds_in_round = 3600
const paces_in_round = 22

// `heading` is an angle, and `swerve` is how fast that's changing. `prints` has the newest last.
pub type Fox {
  pub readonly place: Vec2,
  pub readonly heading: F32 = 0.3,
  pub readonly swerve: F32 = 0,
  pub readonly speed: F32 = 0,
  pub readonly paces: F32 = 0,
  pub readonly prints: List<Vec2> = [],
  time: F32 = 0,
}

pub fn Fox.new() -> Fox { Fox { place: vec2(72, 44) } }

// It trots, stops now and then to sniff about, and bolts from a hand that comes close.
pub fn Fox.step(edit self, seconds: F32, hand: Vec2?) {
  @time = modulo(@time + seconds, seconds_in_round)
  var speed = smoothstep(0.2, 0.4, noise(vec2(@time * 0.3, 3.5))) * 7
  var swerve = (noise(vec2(@time * 0.45, 20.5)) - 0.5) * 2.4
  if hand is some(threat) {
    away = lattice.way(threat, @place)
    fright = smoothstep(20, 10, away.length())
    speed = mix(speed, 26, fright)
    swerve = mix(
      swerve,
      direction(@heading).cross(away).atan2(direction(@heading).dot(away)) * 2.5,
      fright,
    )
  }

  share = 1 - exp(-seconds * 5)
  (@speed, @swerve) = (mix(@speed, speed, share), mix(@swerve, swerve, share))
  @heading = modulo(@heading + @swerve * seconds, tau)
  @walk(@speed * seconds)
}

fn Fox.walk(edit self, distance: F32) {
  before = @paces.to_int_clamped()
  @paces = modulo(@paces + distance / stride, paces_in_round)
  @place = lattice.wrapped(@place + direction(@heading) * distance)
  if @paces.to_int_clamped() == before { return }
  side: F32 = if before % 2 == 0 { 0.3 } else { -0.3 }
  @prints.push(@place + direction(@heading).perpendicular() * side)
  if @prints.size > print_count { _ = @prints.remove(0) }
}
