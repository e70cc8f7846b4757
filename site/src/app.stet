// The page: it runs the valley, and draws it on each frame.
import browser
import gpu
import graphics
import router
import widgets/dialog
import widgets/shortcuts
import widgets/toasts
import widgets/tooltips
import ./commands
import ./game
import ./hand
import ./panels/almanac { Almanac }
import ./panels/help { Help }
import ./panels/ledger { Ledger }
import ./panels/probe { Probe }
import ./panels/toolbar { Toolbar }
import ./scene/scene { Scene }

// A hidden tab gets no frames, so the time that one frame can cover is limited.
const longest_frame_seconds = 0.1
const most_pixels = 3_000_000

var screen: HTMLCanvasElement? = none
var has_gpu: Bool? = none
var keys = shortcuts.Listener()

// A browser may take its GPU away, as after a long sleep, and then have none for a while.
task find_gpu {
  loop {
    @has_gpu = await gpu.start()
    if @has_gpu == true {
      await gpu.lost()
      @has_gpu = none
    }

    await sleep(2s)
  }
}

task report_unreadable_save {
  run while game.was_save_unreadable

  warn("The save couldn't be read, so the first valley has opened afresh.")
}

// It isn't said again unless a save has worked in between.
task report_failed_save {
  run while game.has_save_failed

  warn("This browser can't save the valley. You can play on, but leaving will lose your work.")
}

fn warn(text: Str) { toasts.show(text, kind: :warning, duration: 0s) }

task guard_work {
  run while game.has_save_failed and game.has_unsaved_work

  await router.ask_before_leaving("Leave this valley? Your latest work couldn't be saved.")
}

task play {
  run while @has_gpu == true and @screen is some(canvas)
  restart on game.seed

  var scene = Scene(game.valley)
  var last_frame = await Window.next_frame()
  loop {
    now = await Window.next_frame()
    seconds = min((now - last_frame) / 1000.0, longest_frame_seconds)
    last_frame = now

    // The night waits for someone who's reading the help.
    if not commands.shows_help { game.advance(seconds) }
    scene.advance(game.valley, game.last_worked, seconds * game.speed)
    scene.show_shelter(game.valley, commands.shown_shelter)
    graphics.resize_to_display(canvas, most_pixels: most_pixels)
    hand.fit_view(F64(canvas.client_width), F64(canvas.client_height))
    hand.see_by(scene.light(game.valley))
    scene.draw(canvas, game.valley, hand.viewport.camera(), hand.marker())
  }
}

fn press_key(event: KeyEvent) {
  if @keys.press(event, commands.all) is some(order) {
    commands.run(order)
  } else if not commands.is_dialog_open {
    hand.press_key(event)
  }
}

// A button that's clicked or tapped doesn't keep the focus, or Enter would press it again.
fn keep_focus_off_button(event: PointerEvent) {
  event.prevent_default()
  Window.focus("page")
}

view Page() {
  <main id="page" class="dark" tabindex="-1" on.keydown={press_key(event)}>
    <canvas
      id={hand.picture_id}
      role="application"
      tabindex="0"
      aria-label="An orchard valley by moonlight, where cold air pools behind the hedges as fog. The arrow keys move your tool, Enter uses it, and plus and minus zoom."
      on.mount={@screen = element}
      on.pointerdown={hand.press(event)}
      on.pointermove={hand.move(event)}
      on.pointerup={hand.lift(event)}
      on.pointercancel={hand.cancel(event)}
      on.pointerleave={hand.leave(event)}
      on.wheel={hand.turn_wheel(event)}
      on.contextmenu={event.prevent_default()}
      on.keydown={hand.press_key_in_picture(event)}
    ></canvas>
    if @has_gpu == false {
      <p class="notice">"This page needs WebGPU."</p>
    } else {
      <Almanac/>
      <Ledger/>
      if hand.aimed.shown is some(cell) { <Probe cell={cell}/> }
      <Toolbar on.mousedown={keep_focus_off_button(event)}/>
    }
    if commands.shows_help { <Help/> }
    <dialog.ConfirmDialog/>
    <tooltips.Tooltips/>
    <toasts.ToastList/>
  </main>
}
