import browser
import ../pictures/picture { Picture }

// Shows a picture, and paints again whenever that changes.
pub view Canvas(picture: Picture, ...canvas) {
  var surface: HTMLCanvasElement? = none

  task paint {
    restart on @surface, picture

    element = @surface else return
    element.width = picture.width
    element.height = picture.height
    pen = element.get_context("2d") else return
    pen.put_image_data(ImageData(Uint8ClampedArray(picture.bytes), picture.width), 0, 0)
  }

  <canvas on.mount={@surface = element} ...></canvas>
}
