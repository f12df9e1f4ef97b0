// The canvas, and the loop that runs the game and draws it.
import browser
import page
import ./game
import ./input
import ./picture/camera { Camera }
import ./picture/frame { Layers, Options, draw_frame }
import ./picture/layout { Layout }
import ./picture/vector { Area, xy }

// A hidden tab gets no frames, so a long gap between two counts as a short one.
const longest_frame_ms = 250.0

// What the layers were painted for, as long as they still hold it.
var painted: (Camera, Layout)? = none

fn measure() -> Camera {
  (width, height) = Window.size()
  room = page.rect("#room") else panic("the stage draws it")
  Camera(
    F64(max(width, 1)),
    F64(max(height, 1)),
    min(window.device_pixel_ratio, 2.0),
    Area { least: xy(room.x, room.y), most: xy(room.x + room.width, room.y + room.height) },
    game.scene.layout,
  )
}

fn animate(canvas: HTMLCanvasElement) {
  pen = canvas.get_context("2d") else return
  layers = Layers {
    back: document.create_element("canvas"),
    front: document.create_element("canvas"),
  }

  // The browser gives each canvas back blank, in its own time, after it has lost its graphics.
  for surface in [canvas, layers.back, layers.front] {
    surface.on_contextrestored(_ => @painted = none)
  }

  var last_frame = await Window.next_frame()
  loop {
    camera = measure()
    if @painted != (camera, game.scene.layout) {
      @painted = (camera, game.scene.layout)
      camera.fit(canvas)
      layers.paint(camera, game.scene, game.round.hunt)
    }

    is_calm = Window.matches_media("(prefers-reduced-motion: reduce)")
    draw_frame(pen, layers, camera, game.scene, game.round, Options {
      shows_glimmer: game.settings.value.shows_glimmer,
      is_calm,
    })

    now = await Window.next_frame()
    game.advance(min(now - last_frame, longest_frame_ms) / 1000.0)
    last_frame = now
  }
}

// The page's grid gives #room whatever its words and panels leave free.
pub view Stage() {
  <canvas
    role="img"
    aria-label="The eel in its crevice, with {game.round.hunt.body.knots.size.with_noun("knot", "knots")} in its body"
    on.pointerdown={input.act_on_press(event.button, () => game.press())}
    on.mount={await animate(element)}
  ></canvas>
  <div id="room"></div>
}
