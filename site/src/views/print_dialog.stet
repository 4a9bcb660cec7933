// A print at full size, with what can be done to it.
import browser
import icons { Icon }
import widgets/dialog
import widgets/toasts
import ../rules/print { Paper, Print }
import ../state/shelf
import ./choices { Choices }
import ./print_canvas { PrintCanvas }

pub view PrintDialog(id: Str, sheet: Print) {
  <dialog.Dialog class="viewer" aria-labelledby="viewer-title" on.close={shelf.close()}>
    <div class="spread">
      <PrintCanvas id="print" sheet={sheet} size={2000}/>
      <div class="details">
        <div class="setting">
          <h2 id="viewer-title">"Print {sheet.number}"</h2>
          <button class="ghost icon" aria-label="Close" on.click={shelf.close()}><Icon name={icons.x}/></button>
        </div>
        <ol class="layers">
          for i, layer in sheet.layers key i {
            <li>"{layer.caption} " <span class="hint">{layer.grain_count().with_noun("grain", "grains")}</span></li>
          }
        </ol>
        <Choices title="Paper" items={Paper.all} chosen={sheet.paper} on.choose={shelf.choose_paper(id, value)}>
          view label(paper) { {paper.label} }
        </Choices>
        <button class="primary" on.click={await download(sheet.number)}><Icon name={icons.download}/>"Download"</button>
      </div>
    </div>
  </dialog.Dialog>
}

fn download(number: Int) {
  canvas = document.element("canvas#print")
  if await canvas.blob("image/png") is some(picture) {
    Files.download(File([picture], "sand-print-{number}.png", type: "image/png"))
  } else {
    toasts.show("This browser couldn't make the picture.", kind: :error)
  }
}
