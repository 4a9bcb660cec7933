// The links that come in and go out.
import browser
import router
import widgets/toasts
import ../rules/figure { Figure }
import ../rules/link { Link, is_link }
import ../rules/sand { Grain }
import ./bench
import ./shelf
import ./tray

// The clipboard is behind a port of the page's own, so that a test can have it refuse.
pub port Copier {
  write(text: Text) within forever -> copied | refused
}

pub data BrowserCopier {}

pub BrowserCopier is Copier {
  fn write(self, text: Text) -> Copier.write {
    if await Clipboard.write(text) { :copied } else { :refused }
  }
}

// A link that the browser wouldn't copy.
pub var uncopied: Text? = none

// The page's path and query.
fn home() -> Text { router.url.cut('#').0 }

task receive {
  restart on router.fragment()

  fragment = router.fragment()
  if not is_link(fragment) { return }
  match Link.read(fragment) {
    some(link) => open(link)
    none => toasts.show("That link is damaged, so it wasn't opened.", kind: :warning, duration: 10s)
  }

  // Otherwise a reload would open it again, over any later work.
  if Href.on_this_site(home()) is some(address) { router.replace(address) }
}

fn open(link: Link) {
  dismiss()
  shelf.close()
  bench.bring_back(link.figure)
  tray.start_afresh(link.colors)
}

pub fn copy_link(figure: Figure, grains: [Grain]) {
  fragment = Link { figure, colors: sand.colors_of(grains) }.fragment() else {
    toasts.show("This plate has a hole that no link can hold.", kind: :warning)
    return
  }

  address = "{window.origin}{home()}#{fragment}"
  if await Copier.write(address) is :copied {
    toasts.show("Link copied", kind: :success)
  } else {
    @uncopied = address
  }
}

pub fn dismiss() { @uncopied = none }
