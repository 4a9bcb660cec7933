import site
import widgets/shortcuts { Command }
import widgets/toasts
import widgets/tooltips
import ./rules/sand { Sand }
import ./rules/shaking
import ./state/bench
import ./state/carrying
import ./state/post
import ./state/tray
import ./views/pattern_panel { PatternPanel }
import ./views/print_panel { PrintPanel }
import ./views/sand_panel { SandPanel }
import ./views/shape_panel { ShapePanel }
import ./views/stage { Stage }
import ./views/toolbar { Toolbar }

// The solver spends its time in long loops over floats, which run faster as Wasm.
const config = site.Config { wasm: ["site/src/algebra/lanczos"] }

with post.Copier = post.BrowserCopier {}

// Nothing but a shake or a knock moves the sand on the plate.
claim never uses Sand.move_each except [tray.shake_by, shaking.rattle]

type Shortcut = undo | redo

const commands = [
  Command { id: Shortcut.undo, label: "Undo", keys: "mod+z" },
  Command { id: Shortcut.redo, label: "Redo", keys: "mod+shift+z" },
]

var listener = shortcuts.Listener()

fn press(event: KeyEvent) {
  // A finger can carry a mark while the focus is anywhere.
  if event.key == "Escape" { carrying.call_off() }

  shortcut = @listener.press(event, commands) else return
  match shortcut {
    :undo => bench.step_back()
    :redo => bench.step_forward()
  }
}

view Page() {
  <main class="dark" on.keydown={press(event)}>
    <div class="studio">
      <header class="title">
        <h1>"Sand on a Trembling Plate"</h1>
        <p>"Sand dances off the parts that shake, and gathers along the lines that stay still."</p>
      </header>
      <div class="left">
        <ShapePanel/>
        <p class="hint history">
          "Ernst Chladni made figures like these in 1787, with a violin bow and a brass plate. "
          "This one is worked out as a stretched skin, whose warm parts rise as its cool parts fall."
        </p>
      </div>
      <div class="middle"><Stage/><Toolbar/></div>
      <div class="right"><PatternPanel/><SandPanel/><PrintPanel/></div>
    </div>
    <toasts.ToastList/>
    <tooltips.Tooltips/>
  </main>
}
