// Saves a picture of the whole strip.
import browser
import graphics { Texture }

// The page draws the picture in its next frame, and passes it to `save`.
pub var is_wanted = false

pub fn ask() { @is_wanted = true }

pub fn save(picture: Texture) {
  @is_wanted = false
  download(picture)
}

// A read from a lost GPU never ends, so no save may wait for an earlier one.
action download(picture: Texture) {
  overlap if running

  var bytes = List<u8>()
  for pixel in await picture.read() { bytes.put_le32(pixel) }

  sheet = OffscreenCanvas(picture.width, picture.height)
  pen = sheet.get_context("2d") else panic("a new canvas has a 2D context")
  pen.put_image_data(ImageData(Uint8ClampedArray(bytes), picture.width), 0, 0)
  png = await sheet.convert_to_blob()
  Files.download(File([png], "stripes.png", type: "image/png"))
}
