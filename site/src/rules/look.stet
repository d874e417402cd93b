// The settings of one curtain.
import json { Json }
import ./gas { Gas }

// These are percentages.
pub type Brightness = Int where 10 <= it <= 200 and it % 10 == 0
pub type Height = Int where 50 <= it <= 150 and it % 10 == 0

pub table Color | label: Str {
  classic       | "Classic"
  green         | "Green"
  crimson       | "Crimson"
  violet        | "Violet"
}

pub Color is Json

pub data Look { brightness: Brightness = 100, height: Height = 100, color: Color = :classic }
pub Look is Json

pub type Setting = brightness(Brightness) | height(Height) | color(Color)

pub fn Look.changed_by(self, setting: Setting) -> Look {
  match setting {
    :brightness(brightness) => Look { ..self, brightness }
    :height(height) => Look { ..self, height }
    :color(color) => Look { ..self, color }
  }
}

// Green has no red at all, so it goes without the pink fringe that a gust lights.
pub fn Color.gases(self) -> List<Gas> {
  match self {
    :classic => [:nitrogen, :green_oxygen, :red_oxygen]
    :green => [:green_oxygen]
    :crimson => [:nitrogen, :low_red_oxygen, :red_oxygen]
    :violet => [:nitrogen, :green_oxygen, :nitrogen_ions]
  }
}
