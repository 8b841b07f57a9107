// A design can be carried in a link, after its #, so it's never sent to a server.
import browser
import codec
import json
import router
import widgets/toasts
import ./design { Design }
import ./replacing
import ./saving
import ./typing
import ./workshop

fn design_in(fragment: Str) -> Design? {
  json.try_decode<Design>(try (try codec.from_base64(fragment)).utf8())
}

pub action copy_link() {
  skip if running

  typing.finish_for_design()
  fragment = codec.base64_url(json.encode(workshop.design))
  if await Clipboard.write("{window.origin}{window.location.pathname}#{fragment}") {
    toasts.show("A link to this design has been copied.", kind: :success)
  } else {
    toasts.show("This browser wouldn't copy the link.", kind: :error)
  }
}

task open_link {
  restart on router.fragment()

  fragment = router.fragment()
  if fragment.is_empty() { return }
  if design_in(fragment) is some(shared) {
    await replacing.open_from_link(shared)
  } else {
    toasts.show("That link is damaged, so your own design is still here.", kind: :error)
  }

  // Otherwise a reload would put the link's design back over any changes to it.
  router.replace("/")
}
