// The links that come in and go out.
import router
import widgets/toasts
import ../rules/link { Link, is_link }
import ./bench
import ./shelf
import ./tray

// The page's path and query.
fn home() -> Text { router.url.cut('#').0 }

task receive {
  restart on router.fragment()

  fragment = router.fragment()
  if not is_link(fragment) { return }
  match Link.read(fragment) {
    some(link) => open(link)
    none => toasts.show("That link is damaged, so it wasn't opened.", kind: :warning, duration: 10s)
  }

  // Otherwise a reload would open it again, over any later work.
  if Href.on_this_site(home()) is some(address) { router.replace(address) }
}

fn open(link: Link) {
  shelf.close()
  bench.bring_back(link.figure)
  tray.start_afresh(link.colors)
}
