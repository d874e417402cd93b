// The gases that glow in an aurora, and at what heights.

// Heights are multiples of the hem's altitude, which is about 100 km. Oxygen glows green low down
// and red high up, and a strong gust lights a thin pink fringe of nitrogen along the hem. In a
// great storm the red may reach all the way down, and sunlit nitrogen ions turn tall rays violet.
//
// `drift` is how far, in sky units, an atom wanders before it shines. Red oxygen takes minutes to,
// which is why the red is a blur and the green has sharp rays.
pub table Gas    | bottom: F64 | top: F64 | drift: F64 {
  nitrogen       | 0.92        | 1.14     | 60.0
  green_oxygen   | 0.97        | 2.4      | 38.0
  red_oxygen     | 1.3         | 3.1      | 230.0
  low_red_oxygen | 0.97        | 2.7      | 70.0
  nitrogen_ions  | 1.15        | 3.1      | 55.0
}

pub const last_level = 1023
const peak = 1024.0

// How brightly a gas glows at each level, from its bottom to its top.
pub type Profile = [u16; 1024]

const nitrogen_profile: Profile = profile_of(rise: 0.35, decay: 1.5)
const green_profile: Profile = profile_of(rise: 0.055, decay: 3.4)
const red_profile: Profile = profile_of(rise: 0.5, decay: 0.4)
const low_red_profile: Profile = profile_of(rise: 0.05, decay: 2.6)
const ion_profile: Profile = profile_of(rise: 0.3, decay: 1.3)

pub fn Gas.profile(self) -> read Profile {
  match self {
    :nitrogen => nitrogen_profile
    :green_oxygen => green_profile
    :red_oxygen => red_profile
    :low_red_oxygen => low_red_profile
    :nitrogen_ions => ion_profile
  }
}

// A glow that builds up over the first `rise` of its height, and then thins away to nothing.
fn profile_of(rise: F64 = 0.0, decay: F64 = 0.0) -> Profile {
  var profile: Profile = [0; 1024]
  for level in 0..=last_level {
    height = F64(level) / F64(last_level)
    fading = max(height - rise, 0.0) / (1.0 - rise)
    glow = eased(min(height / rise, 1.0)) * (-decay * fading).exp() * eased(1.0 - fading)
    profile[level] = u16((glow * peak).round().to_int_clamped(0, 1024))
  }

  profile
}

fn eased(share: F64) -> F64 { share * share * (3.0 - 2.0 * share) }

test "every gas fades to nothing at both ends, and reaches full brightness between them" {
  profile = each(Gas.all).profile()
  expect profile[0] == 0 and profile[last_level] == 0
  expect (profile.max() else 0) > 1015
}
