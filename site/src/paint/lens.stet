// How the sky maps onto the picture.
//
// The rays of an aurora are parallel, so they seem to meet at one point overhead, the zenith. Light
// is gathered on a grid that fans out from there, where each ray runs straight up one column.
import vectors { Vec2, vec2 }
import ../rules/hem { Spot, sky_height }
import ../rules/light { Grid }

// The share of the picture's height that's above the horizon.
pub const sky_share = 0.68

// The zenith is this many sky units above the horizon, well beyond the top of the view.
pub const zenith = 28_000.0

// An aurora is soft, so a cell of the grid can be this many pixels each way.
pub const cell_size = 2

pub type Side = Int where 16 <= it <= 8192

// The size of the picture, in pixels.
pub data Lens { width: Side, height: Side }

// A lens with the shape of a box on the screen, and as sharp as `most_pixels` allows.
pub fn Lens.fitting(width: F64, height: F64, most_pixels: F64) -> Lens {
  scale = min((most_pixels / max(width * height, 1.0)).sqrt(), 1.0)
  Lens {
    width: (width * scale).round().to_int_clamped(16, 8192),
    height: (height * scale).round().to_int_clamped(16, 8192),
  }
}

// The first row of the lake, counting from the top.
pub fn Lens.horizon(self) -> Size {
  (F64(@height) * sky_share).round().to_int_clamped(1, @height)
}

pub fn Lens.units_per_pixel(self) -> F64 { F64(sky_height) / F64(@horizon()) }

pub fn Lens.units_per_cell(self) -> F64 { @units_per_pixel() * F64(cell_size) }

// The distance in sky units from the middle of the view to either side.
pub fn Lens.half_width(self) -> F64 { F64(@width) / 2.0 * @units_per_pixel() }

pub fn Lens.place_of(self, x: F64, y: F64) -> Vec2<F64> {
  vec2(x - F64(@width) / 2.0, F64(@horizon()) - y) * @units_per_pixel()
}

pub fn Lens.pixel_of(self, place: Vec2<F64>) -> Vec2<F64> {
  vec2(F64(@width) / 2.0, F64(@horizon())) + vec2(place.x, -place.y) / @units_per_pixel()
}

// The spot that's these shares of the way across and down the picture.
pub fn Lens.spot_at(self, across: F64, down: F64) -> Spot {
  place = @place_of(across * F64(@width), down * F64(@height))
  Spot.near(place.x, place.y)
}

// How far apart two rays are at this elevation, as a share of their distance at the horizon.
pub fn narrowing(elevation: F64) -> F64 { 1.0 - elevation / zenith }

// The grid has a margin, so that every pixel has cells on all sides of it.
pub fn Lens.grid(self) -> Grid {
  widest = 2.0 * @half_width() / narrowing(F64(sky_height))
  Grid {
    columns: (widest / @units_per_cell()).to_int_clamped(0, 60_000) + 8,
    rows: @horizon() / cell_size + 2,
  }
}

// The column of the grid that passes through a place. Column n runs from n to n + 1.
pub fn Lens.column_of(self, place: Vec2<F64>) -> F64 {
  F64(@grid().columns) / 2.0 + place.x / narrowing(place.y) / @units_per_cell()
}
