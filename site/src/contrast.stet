// Boosts contrast by multiplying each pixel's difference from the plain sky. It works from the
// pixels that were shown, so it can't paint a bow that wasn't there.
import ./clouds { Sky }

// In tenths, so that 10 changes nothing.
pub type Gain = Int where 10 <= it <= 720

// The gain that brings a bow of this strength up to about 72, or as near as it can get.
pub fn gain_for(strength: F64) -> Gain { (720.0 / max(strength, 1.0)).to_int_clamped(10, 720) }

// Nothing appears where nothing was, and nothing that was there is lost or turned round.
pub spec fn is_faithful(plain: Sky, shown: [u8], boosted: [u8]) -> Bool {
  boosted.size == shown.size == plain.bytes.size and every i, sky in plain.bytes {
    if shown[i] == sky {
      boosted[i] == sky
    } else if shown[i] > sky {
      boosted[i] >= shown[i]
    } else {
      boosted[i] <= shown[i]
    }
  }
}

pub fn boost(plain: Sky, shown: [u8], gain_at: fn(Int) -> Gain) -> List<u8> {
  require shown.size == plain.bytes.size
  claim is_faithful(plain, shown, result)

  List.filled_by(shown.size, i => {
    sky = plain.bytes[i]
    if shown[i] == sky { sky } else { stretch(sky, shown[i], gain_at(i / 3)) }
  })
}

fn stretch(sky: u8, shown: u8, gain: Gain) -> u8 {
  claim if shown > sky { result >= shown } else { result <= shown }

  // The difference grows by the whole gain, unless it runs into black or white.
  claim result is 0 | 255 or (10 * (Int(result) - sky) - gain * (Int(shown) - sky)).abs() < 10

  u8((Int(sky) + (Int(shown) - sky) * gain / 10).clamp(0, 255))
}

expect [gain_for(0.0), gain_for(1.0), gain_for(24.0), gain_for(92.0)] == [720, 720, 30, 10]
expect [stretch(100, 102, 360), stretch(100, 99, 360), stretch(200, 220, 360)] == [172, 64, 255]
