// A phone's photo is huge, and may say where it was taken, which could be a foster home. Drawing it
// afresh makes it smaller and leaves that out.
import browser

const longest_side = 1_400

pub fn redrawn(original: File) -> File {
  bitmap = await window.create_image_bitmap(original)
  side = max(longest_side, max(bitmap.width, bitmap.height))
  (width, height) =
    (max(1, bitmap.width * longest_side / side), max(1, bitmap.height * longest_side / side))
  canvas = OffscreenCanvas(width, height)
  pen = canvas.get_context("2d") else panic("a new canvas has a 2D context")

  // A JPEG has no transparency, and would show it as black.
  pen.fill_style = "white"
  pen.fill_rect(0, 0, width, height)
  pen.draw_image(bitmap, 0, 0, width, height)
  File(
    [await canvas.convert_to_blob(type: "image/jpeg", quality: 0.85)],
    "photo.jpg",
    type: "image/jpeg",
  )
}
