// Why an artist's sheet is turned away whole, whether for its file or for its pixels.
import ./sheet { tile_size }

pub type Refusal = unreadable | not_png | damaged | flattened | wrong_size(width: Int, height: Int)

pub fn Refusal.reason(self) -> Text {
  match self {
    :unreadable => "couldn't be read"
    :not_png => "isn't a PNG"
    :damaged => "is a damaged PNG"
    :flattened => "has lost its transparent background, and should be saved with one"
    :wrong_size(across, down) => "is {across} by {down} pixels, but a sheet is {sheet.pixel_width} wide, with 1 to {sheet.row_count} whole rows of {tile_size}"
  }
}
