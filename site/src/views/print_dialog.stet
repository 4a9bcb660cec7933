// A print at full size, with what can be done to it.
import browser
import icons { Icon }
import widgets/dialog
import widgets/toasts
import ../rules/print { Layer, Paper, Print }
import ../state/bench
import ../state/post
import ../state/shelf
import ../state/tray
import ./choices { Choices }
import ./print_canvas { PrintCanvas }

pub view PrintDialog(id: Str, sheet: Print) {
  <dialog.Dialog class="viewer" aria-labelledby="viewer-title" on.close={shelf.close()}>
    <div class="spread">
      <PrintCanvas id="print" sheet={sheet} size={2000}/>
      <div class="details">
        <div class="setting">
          <h2 id="viewer-title">"Print {sheet.number}"</h2>
          <button class="ghost icon" aria-label="Close" on.click={shelf.close()}>
            <Icon name={icons.x}/>
          </button>
        </div>
        <ol class="layers">
          for i, layer in sheet.layers key i { <LayerRow layer={layer} position={i}/> }
        </ol>
        <Choices
          title="Paper"
          items={Paper.all}
          chosen={sheet.paper}
          on.choose={shelf.choose_paper(id, value)}
        >
          view label(paper) { {paper.label} }
        </Choices>
        <button class="primary" on.click={await download(sheet.number)}>
          <Icon name={icons.download}/>"Download"
        </button>
        <Afterthoughts id={id} sheet={sheet}/>
      </div>
    </div>
  </dialog.Dialog>
}

view LayerRow(layer: Layer, position: Int) {
  <li>
    <p id="layer-{position}">
      "{layer.caption} "
      <span class="hint">{layer.grain_count().with_noun("grain", "grains")}</span>
    </p>
    <div class="reuse" role="group" aria-labelledby="layer-{position}">
      <button class="small" on.click={reuse(layer)}>
        if layer.choice is none { "Use this plate again" } else { "Use this figure again" }
      </button>
      if layer.figure() is some(figure) {
        <button class="small" on.click={await post.copy_link(figure, layer.grains())}>
          "Copy link"
        </button>
      }
    </div>
  </li>
}

view Afterthoughts(id: Str, sheet: Print) {
  if sheet.has_room() {
    <p class="hint">
      "To layer patterns, go back and pour another, then choose Overprint. It goes on your newest print."
    </p>
  }
  <div class="afterthoughts">
    if sheet.layers.size > 1 {
      <button class="ghost" on.click={remove_layer(id, sheet.top_layer(), sheet.paper)}>
        <Icon name={icons.layers}/>"Remove the top layer"
      </button>
    }
    <button class="ghost" on.click={delete(id, sheet.number)}>
      <Icon name={icons.trash_2}/>"Delete"
    </button>
  </div>
}

fn reuse(layer: Layer) {
  match layer.figure() {
    some(figure) => bench.bring_back(figure)
    none => bench.change_to(layer.plate)
  }

  tray.knock()
  shelf.close()
}

action remove_layer(id: Text, layer: Layer, paper: Paper) {
  overlap if running

  shelf.remove_top_layer(id)
  if await toasts.show_with_button("Layer removed", "Put it back") {
    shelf.add_layer(id, layer, paper)
  }
}

action delete(id: Text, number: Int) {
  overlap if running

  deleted = shelf.delete(id)
  if await toasts.show_with_button("Print {number} deleted", "Put it back") {
    shelf.restore(deleted)
  }
}

fn download(number: Int) {
  canvas = document.element("canvas#print")
  if await canvas.blob("image/png") is some(picture) {
    Files.download(File([picture], "sand-print-{number}.png", type: "image/png"))
  } else {
    toasts.show("This browser couldn't make the picture.", kind: :error)
  }
}
