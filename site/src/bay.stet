// The canvas, and the loop that paints it.
import browser
import ./animation
import ./drawing
import ./game
import ./paint/compass_rose
import ./paint/explanation
import ./paint/harbor
import ./paint/laid_clues
import ./paint/pen { Pen }
import ./paint/picture
import ./scene { reach, uses_bottom_edge }
import ./vector { Vector }
import ./words

pub view Bay() {
  <div class="stage">
    <canvas
      role="img"
      aria-label={description()}
      class.drawable={game.phase == :guessing}
      on.mount={await animate(element)}
      on.pointerdown={if event.button == 0 { drawing.start_arrow(event.id, place_of(event)) }}
      on.pointermove={drawing.stretch_arrow(event.id, place_of(event))}
      on.pointerup={drawing.finish_arrow(event.id)}
      on.pointercancel={drawing.cancel_arrow(event.id)}
    ></canvas>
    if game.situation.has_prompt and drawing.sketch.arrow() is none {
      <p class="prompt" class.high={uses_bottom_edge(game.crossing)}>
        "Drag anywhere to draw the wind"
      </p>
    }
  </div>
}

fn description() -> Text {
  chain = game.situation.chain
  if not chain.legs.is_empty() {
    return "{words.describe(game.crossing)} {words.describe_chain(chain, game.crossing)}"
  }

  if game.phase != :home { return words.describe(game.crossing) }
  "The tub at rest, with {game.ducks_won.with_noun("rubber duck", "rubber ducks")} paddling round it."
}

fn place_of(event: PointerEvent) -> Vector {
  from_middle = Vector { x: event.x - event.width / 2.0, y: event.y - event.height / 2.0 }
  from_middle * pixel_size(event.width, event.height)
}

fn animate(canvas: HTMLCanvasElement) {
  context = canvas.get_context("2d") else return
  var last_frame = await Window.next_frame()
  loop {
    now = await Window.next_frame()

    // A hidden tab gets no frames, so a long gap counts as a short one.
    seconds = min(now - last_frame, 250.0) / 1000.0
    last_frame = now
    animation.pass_time(seconds, prefers_stillness())
    if fitted_pen(canvas, context) is some(pen) { paint(pen) }
  }
}

fn paint(pen: Pen) {
  scene = animation.current_scene()
  if game.phase == :home {
    harbor.paint_harbor(pen, game.ducks_won, scene.seconds)
    return
  }

  picture.paint_bay(pen, game.crossing, scene)
  if game.spotlight is some(clue) { picture.paint_spotlight(pen, scene, clue) }
  laid_clues.paint_chain(pen, game.situation.chain, scene.conditions)
  if (drawing.sketch.arrow(), drawing.sketch.point()) is (some(arrow), some(point)) {
    compass_rose.paint_sketch(pen, arrow, point)
  }

  if game.situation.outcome is some(outcome) {
    explanation.paint_explanation(pen, animation.current_triangle(), outcome)
  }
}

// Every clue shows its direction and its length in a still picture too.
fn prefers_stillness() -> Bool { Window.matches_media("(prefers-reduced-motion: reduce)") }

// The size of one of the screen's pixels, in the picture's units.
fn pixel_size(width: F64, height: F64) -> F64 { 2.0 * reach / min(width, height) }

// Matches the canvas to the room that it has, and puts the origin in its middle.
fn fitted_pen(canvas: HTMLCanvasElement, context: CanvasRenderingContext2D) -> Pen? {
  size = Vector { x: F64(canvas.client_width), y: F64(canvas.client_height) }
  if size.x == 0.0 or size.y == 0.0 { return none }

  density = min(window.device_pixel_ratio, 2.0)
  (width, height) = ((size.x * density).to_int_clamped(), (size.y * density).to_int_clamped())
  if canvas.width != width or canvas.height != height {
    canvas.width = width
    canvas.height = height
  }

  pixel = pixel_size(size.x, size.y)
  context.set_transform(density / pixel, 0, 0, density / pixel, F64(width) / 2.0, F64(height) / 2.0)
  context.line_cap = :round
  context.line_join = :round
  Pen { context, corner: size * (pixel / 2.0), pixel }
}
