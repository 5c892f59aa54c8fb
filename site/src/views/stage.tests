import random
import test_tabs { BrowserTab, becomes_true, css }
import ../helpers { figures, inspect, open_with, small_shot }
import ../pictures/helpers as picture_helpers {
  brown, flat, flawed, grainy_grey, grey, with_grain, with_squares,
}
import ../pictures/picture { Color }
import ../pictures/simulate
import ../rules/layers { Layer }
import ../rules/worksheet

with test_tabs

// The masks say that a pixel's four bytes are in the order of a `Picture`'s.
fn bmp_header(width: u32, height: u32, bits: u32, compression: u32) -> List<u8> {
  var file = concat(["BM"])
  for word in [0, 0, 126, 108, width, height, (bits << 16) | 1, compression, 0, 0, 0, 1, 0] {
    file.put_le32(word)
  }

  for mask in [u32(0xff), 0xff00, 0xff_0000, 0xff00_0000] { file.put_le32(mask) }
  file.grow_by(126 - file.size, 0)
  file
}

fn bmp(picture: Picture) -> List<u8> {
  var file = bmp_header(u32(picture.width), u32(picture.height), 32, 3)
  for y in reverse 0..picture.height {
    file.extend(picture.bytes[4 * y * picture.width..4 * (y + 1) * picture.width])
  }

  file
}

// It's stored in runs, and these two bytes end it at once, so it's a small file at any size.
fn empty_bmp(width: u32, height: u32) -> List<u8> { bmp_header(width, height, 8, 1) + [0, 1] }

fn drop(tab: BrowserTab, name: Str, contents: [u8]) {
  tab.add_file(name, "image/bmp", contents)
  tab.drop_files(css(".backdrop"), [name])
}

fn has_reading(tab: BrowserTab) -> Bool { tab.count(css(".reading")) == 1 }

// Opens the page on the worked shot, and then this picture for its first layer.
fn open_with_picture(picture: Picture) -> BrowserTab {
  tab = open_with(small_shot())
  drop(tab, "layer.bmp", bmp(picture))
  expect becomes_true(10s, () => has_reading(tab))
  tab
}

fn reading_of(picture: Picture) -> Text {
  open_with_picture(picture).texts(css(".reading")).join("")
}

test "a dropped picture is measured, belongs to one layer, and chooses nothing for the artist" {
  set_time_limit(120s)
  before = figures(open_with(small_shot()))
  tab = open_with_picture(flawed(:coarse, :few, simulate.swatch_seed))
  expect tab.has_text(css(".reading"), "nearest to Coarse, and 2 specks.")
  expect figures(tab) == before
  inspect(tab, :fog)
  expect not has_reading(tab)
  inspect(tab, :direct)
  tab.click("Example shot")
  expect not has_reading(tab)
  tab.click("My shot")
  expect has_reading(tab)
  tab.click("Close the picture")
  expect not has_reading(tab) and tab.is_visible("Stand-in")
}

test "a picture isn't saved" {
  set_time_limit(120s)
  tab = open_with(small_shot())
  before = tab.stored(:local, "shots")
  drop(tab, "secret.bmp", bmp(flat(brown, size: 64)))
  expect becomes_true(10s, () => has_reading(tab))
  expect before is not none and tab.stored(:local, "shots") == before
  tab.reload()
  expect not has_reading(tab) and tab.is_visible("Stand-in")
}

test "a picture with soft grain is given its whole grain, and no specks" {
  set_time_limit(120s)
  expect reading_of(grainy_grey(8.0, :soft)).contains("nearest to Heavy, and 0 specks.")
}

test "a file that won't do is explained, and leaves the last picture in place" {
  set_time_limit(120s)
  tab = open_with_picture(Picture.black(64, 200))
  drop(tab, "fog.exr", "not a picture")
  expect becomes_true(5s, () => tab.has_text(css(".toasts"), "That file couldn't be read."))
  drop(tab, "icon.bmp", bmp(flat(brown, size: 60)))
  expect becomes_true(5s, () => tab.has_text(css(".toasts"), "That picture is too small."))
  expect tab.is_visible("It's too dark under the loupe to measure. Drag it to a lit area.")
}

test "a picture of over 36 million pixels is refused, and the stand-in stays" {
  set_time_limit(120s)
  tab = open_with(small_shot())
  drop(tab, "huge.bmp", empty_bmp(6001, 6000))
  expect becomes_true(
    10s,
    () => tab.has_text(
      css(".toasts"),
      "That picture is too large. Crop it, since scaling it down would hide its grain.",
    ),
  )
  expect not has_reading(tab) and tab.is_visible("Stand-in")
}

test "specks on black are counted, though it's too dark to measure grain" {
  set_time_limit(120s)
  var caustics = Picture.black(64, 64)
  for (x, y) in [(10, 12), (45, 20), (30, 50)] { caustics.set(x, y, grey(255.0)) }
  expect reading_of(caustics)
    == "It's too dark under the loupe to measure grain, but it has 3 specks. For the grain, drag it to a lit area."
}

const nine_in_the_dark = "It's too dark under the loupe to measure grain, but it has 9 specks. For the grain, drag it to a lit area."

fn nine_pixels_of(color: Color) -> Picture {
  var picture = Picture.black(64, 64)
  for i in 0..9 { picture.set(10 + i % 3 * 20, 10 + i / 3 * 20, color) }
  picture
}

test "on black, pure green is bright enough for a speck, and pure blue isn't" {
  set_time_limit(120s)
  expect reading_of(nine_pixels_of(Color { red: 0, green: 255, blue: 0 })) == nine_in_the_dark
  expect reading_of(nine_pixels_of(Color { red: 0, green: 0, blue: 255 }))
    == "It's too dark under the loupe to measure. Drag it to a lit area."
}

test "what's transparent is read as black" {
  set_time_limit(120s)
  var picture = flat(grey(255.0), size: 64)
  for i in 0..64 * 64 {
    if i % 64 % 20 != 10 or i / 64 % 20 != 10 { picture.bytes[4 * i + 3] = 0 }
  }

  expect reading_of(picture) == nine_in_the_dark
}

fn mid_grey(percent: F64) -> Picture { with_grain(flat(grey(128.0), size: 64), percent, :sharp, 1) }

test "the brightest fireflies are counted" {
  set_time_limit(120s)
  expect reading_of(with_squares(flat(grey(90.0), size: 64), 3))
    == "Under the loupe: 0.0% grain, which is nearest to Clean, and 9 specks. Fine texture counts as grain, so pick a smooth area."
}

test "Severe grain may hide specks, and Heavy grain doesn't" {
  set_time_limit(120s)
  expect reading_of(mid_grey(12.0)).contains(
    "nearest to Severe, and 0 specks. The grain is so strong that specks may be hidden in it. Fine"
  )
  expect reading_of(with_squares(mid_grey(8.0), 1)).contains("nearest to Heavy, and 9 specks. Fine")
}

test "specks may be hidden from a figure of 9.0%, as it's shown" {
  set_time_limit(120s)
  (percent, figure, is_said) = each((8.65, "8.9%", false), (8.7, "9.0%", true))
  said = reading_of(mid_grey(percent))
  expect said.contains(figure) and said.contains("specks may be hidden") == is_said
}

// A picture is told from the others by how many specks it has.
fn open_numbered(tab: BrowserTab, layer: Layer, number: Int) {
  var picture = Picture.black(64, 64)
  for speck in 0..number {
    picture.set(4 + speck % 8 * 8, 4 + speck / 8 * 8, grey(255.0))
  }

  inspect(tab, layer)
  drop(tab, "{number}.bmp", bmp(picture))
  expect becomes_true(10s, () => number_shown(tab) == number)
}

// It's none for the stand-in.
fn number_shown(tab: BrowserTab) -> Int? {
  expect tab.is_visible("Stand-in") != has_reading(tab)
  (try tab.texts(css(".reading")).first()).words().list().filter_map(it => it.to_int()).first()
}

fn numbers_in(tab: BrowserTab, layers: [Layer]) -> List<Int?> {
  layers.map(layer => {
    inspect(tab, layer)
    number_shown(tab)
  })
}

test "Start over closes the pictures, and Undo brings back those that haven't been replaced" {
  set_time_limit(120s)
  tab = open_with(small_shot())
  open_numbered(tab, :direct, 1)
  open_numbered(tab, :fog, 2)
  tab.click("Start over")
  expect tab.has_text(css(".toasts"), "Your answers were cleared, and your pictures closed.")
  expect numbers_in(tab, [:direct, :fog]) == [none, none]
  open_numbered(tab, :fog, 3)
  tab.click("Undo")
  expect numbers_in(tab, [:direct, :fog]) == [some(1), some(3)] and tab.value("Frames") == "100"
}

test "Start over says so if there were only pictures to close" {
  set_time_limit(120s)
  tab = open_with(worksheet.blank())
  open_numbered(tab, :direct, 1)
  tab.click("Start over")
  expect tab.is_visible("Your pictures were closed.")
}

// `place` counts from the oldest toast, which comes last.
fn undo(tab: BrowserTab, place: Int) {
  tab.press_in(css(".toast:nth-last-child({place + 1}) button", text: "Undo"), "enter")
}

// The shot has no answers, so there's something to undo only if pictures were closed.
test "after any mix of opening, closing, Start over and Undo, each layer has the right picture" {
  set_time_limit(180s)
  var rng = random.new(each(1..=3))
  layers: List<Layer> = [:direct, :bounce]
  var shown: List<Int?> = [none, none], undoable = List<List<Int?>>()
  tab = open_with(worksheet.blank(), example: small_shot())
  for number in 1..=24 {
    i = rng.below(layers.size)
    match rng.below(10) {
      0..=2 => {
        open_numbered(tab, layers[i], number)
        shown[i] = number
        for edit closed in undoable { closed[i] = none }
      }
      3 if shown[i] is not none => {
        inspect(tab, layers[i])
        tab.press_in("Close the picture", "enter")
        shown[i] = none
      }
      4..=6 if undoable.size < 3 => {
        tab.click("Start over")
        if shown.any(it => it is not none) { undoable.push(shown) }
        shown = [none, none]
      }
      7 | 8 if not undoable.is_empty() => {
        place = rng.below(undoable.size)
        undo(tab, place)
        for at, closed in undoable.remove(place) {
          if closed is not none { shown[at] = closed }
        }
      }
      9 => {
        tab.click("Example shot")
        tab.click("Start over")
        undo(tab, undoable.size)
        tab.click("My shot")
      }
      else => continue
    }

    expect numbers_in(tab, layers) == shown and tab.count(css(".toast")) == undoable.size
  }
}
