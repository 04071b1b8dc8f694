// The pixels of the wide sky that the storm leaves behind.
import vectors { vec3 }
import ./arcs { Arc, Bow, height, width }
import ./clouds { Clouds, Color, Sky, mix }
import ./contrast
import ./spectrum

pub fn plain(storm: Int) -> Sky {
  cloud = Clouds(u64.wrap(storm))
  clouds.paint(width, height, (x, y) => sky_color(cloud, x, y))
}

fn sky_color(cloud: Clouds, x: F64, y: F64) -> Color {
  lowness = y / F64(height)

  // Clouds near the horizon are further off, so they look smaller and flatter.
  far_x = (x - 600.0) * (0.62 + 0.25 * lowness)
  far_y = y * (0.6 + 0.55 * lowness)
  thickness = cloud.thickness(far_x, far_y)

  // The low sun is behind the watcher, and catches the underside of each billow.
  underside = (thickness - cloud.thickness(far_x + 3.0, far_y + 7.0)).clamp(-0.3, 0.3)
  shade = mix(vec3(56.0, 66.0, 88.0), vec3(112.0, 116.0, 130.0), lowness)
  light = mix(vec3(104.0, 110.0, 128.0), vec3(158.0, 150.0, 146.0), lowness)
  clouded = mix(shade, light, 0.45 + 0.55 * thickness + 0.7 * underside) + cloud.blush(x, y)
  mix(clouded, vec3(196.0, 178.0, 156.0), 0.75 * lowness.powi(5))
}

// The plain sky with a storm's two bows added to it.
pub fn with_bows(take sky: List<u8>, storm: Int) -> List<u8> {
  for bow in Bow.all { add_arc(edit sky, Arc(storm, bow)) }
  sky
}

fn add_arc(edit sky: List<u8>, arc: Arc) {
  for pixel in 0..width * height {
    (x, y) = (F64(pixel % width), F64(pixel / width))
    offset = (arcs.radius_of(x, y) - arc.bow.radius) / arc.bow.spread
    if offset.abs() >= F64(spectrum.reach) { continue }

    strength = arc.strength_at(arcs.along_of(x, y))
    for channel in 0..3 {
      tint = spectrum.tint_at(offset.round().to_int_clamped(), channel)
      change = spectrum.dither((F64(tint) * strength).to_int_clamped(), pixel)
      sky[3 * pixel + channel] = u8((Int(sky[3 * pixel + channel]) + change).clamp(0, 255))
    }
  }
}

// The fainter a bow is at a place, the more it's boosted there.
pub fn boosted(sky: Sky, shown: [u8], storm: Int) -> List<u8> {
  require shown.size == sky.bytes.size
  claim contrast.is_faithful(sky, shown, result)

  (inner, outer) = (Arc(storm, :inner), Arc(storm, :outer))
  between = (inner.bow.radius + outer.bow.radius) / 2.0
  contrast.boost(sky, shown, pixel => {
    (x, y) = (F64(pixel % width), F64(pixel / width))
    arc = if arcs.radius_of(x, y) < between { inner } else { outer }
    contrast.gain_for(arc.strength_at(arcs.along_of(x, y)))
  })
}
