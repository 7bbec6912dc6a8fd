// Lines that are drawn over the field, and have to show on snow, moss and stone alike.
import shading { Rgb, Rgba, Vec2, rgb, saturate }

pub fn distance_to_line(at: Vec2, from: Vec2, to: Vec2) -> F32 {
  share = saturate((at - from).dot(to - from) / (to - from).length_squared())
  (at - from.mix(to, share)).length()
}

// The color at this many pixels outside a shape that has an edge of this `darkness`.
pub fn outlined(color: Rgb, outside: F32, darkness: F32) -> Rgba {
  fill = saturate(0.5 - outside)
  rgb(0.005, 0.008, 0.012)
    .mix(color, fill * fill)
    .with_alpha(max(fill, saturate(1.9 - outside) * darkness))
}
