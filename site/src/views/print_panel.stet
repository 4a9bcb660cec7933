// The buttons that take a print or copy a link, and the shelf of prints.
import icons { Icon }
import ../rules/figure { Figure }
import ../rules/print
import ../state/post
import ../state/shelf
import ../state/tray
import ../state/tuner
import ./link_dialog { LinkDialog }
import ./print_canvas { PrintCanvas }
import ./print_dialog { PrintDialog }

pub view PrintPanel() {
  <section class="step" tabindex="-1" aria-labelledby="print-title">
    <header><h2 id="print-title">"Take it home"</h2></header>
    <div class="pair">
      <button class="primary" disabled={not shelf.can_print} on.click={shelf.keep()}>
        <Icon name={icons.stamp}/>"Keep a print"
      </button>
      <button
        data-tip="Add this sand to your newest print, which holds {print.max_layers} layers"
        disabled={not shelf.can_overprint}
        on.click={shelf.overprint_newest()}
      >
        <Icon name={icons.layers}/>"Overprint"
      </button>
    </div>
    <button disabled={not tuner.is_current} on.click={await copy_link()}>
      <Icon name={icons.link}/>"Copy link"
    </button>
    if shelf.ids.is_empty() {
      <p class="hint">"Your prints will stand here, and stay in this browser."</p>
    } else {
      <ul class="shelf">
        for id in shelf.ids { <Miniature id={id}/> }
      </ul>
    }
  </section>
  if shelf.open_id is some(id) and shelf.prints.get(id) is some(sheet) {
    <PrintDialog id={id} sheet={sheet}/>
  }
  if post.uncopied is some(address) { <LinkDialog address={address}/> }
}

fn copy_link() {
  tuning = tuner.latest else return
  await post.copy_link(Figure.of(tuning), tray.pile.grains)
}

view Miniature(id: Str) {
  sheet = shelf.prints.get(id) else return

  <li>
    <button class="plain" aria-label="Open print {sheet.number}" on.click={shelf.open(id)}>
      <PrintCanvas sheet={sheet} size={160}/>
    </button>
  </li>
}
