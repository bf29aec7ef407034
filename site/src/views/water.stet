// The canvas that shows the water.
import browser
import ../state/harbor
import ../state/tracing
import ./shading { picture_height, picture_width }

fn keep_painting(canvas: HTMLCanvasElement) {
  pen = canvas.get_context("2d") else return
  image = pen.create_image_data(picture_width, picture_height)
  loop {
    var palette = shading.palette(harbor.organ.sea)
    if tracing.light is some(light) { shading.add_gold(edit palette, light.brightness, 1.0) }
    if tracing.spreading is some(levels) { shading.add_gold(edit palette, levels, 3.0) }

    drift = u16.wrap(harbor.ticks)
    image.data.update((edit pixels) => shading.paint(edit pixels, palette, drift))
    pen.put_image_data(image, 0, 0)

    // A fast screen has more frames than there are ticks.
    painted = harbor.ticks
    await until harbor.ticks != painted
  }
}

pub view Water() {
  <canvas
    width={picture_width}
    height={picture_height}
    aria-hidden="true"
    on.mount={await keep_painting(element)}
  ></canvas>
}
