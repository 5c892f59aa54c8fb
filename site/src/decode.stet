// Reads a picture from a file, with the browser's own decoders. It never leaves the device.
import browser
import ./pictures/picture { Picture }

// This allows an 8K frame, and keeps a mistaken file from using up the tab's memory.
const max_pixels = 36_000_000

pub type Refusal = unreadable | too_small | too_large

pub fn picture_in(file: File, least_size: Size) -> Picture fails Refusal {
  bytes = await Files.read_bytes(file) else fail Refusal.unreadable
  bitmap = await window.create_image_bitmap(Blob([Uint8Array(bytes)])) catch _ {
    fail Refusal.unreadable
  }

  (width, height) = (bitmap.width, bitmap.height)
  if width < least_size or height < least_size { fail Refusal.too_small }
  if width * height > max_pixels { fail Refusal.too_large }
  pen = OffscreenCanvas(width, height).get_context("2d") else fail Refusal.too_large

  // A layer is often transparent where it has no light.
  pen.fill_rect(0, 0, width, height)
  pen.draw_image(bitmap, 0, 0)
  pixels = pen.get_image_data(0, 0, width, height) catch _ { fail Refusal.too_large }
  Picture { width, height, bytes: pixels.data.list() }
}
