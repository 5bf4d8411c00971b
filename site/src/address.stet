// The page's address, whose fragment can hold a hole. A browser never sends that to a server.
import browser
import router

const prefix = "hole="

pub live code: Text? = router.fragment().strip_prefix(prefix).map(it => Text(it))

pub fn link_to(hole_code: Str) -> Text {
  "{window.origin}{window.location.pathname}#{prefix}{hole_code}"
}

// A reload would otherwise open the link again.
pub fn drop_link(can_go_back: Bool) {
  if @code is none { return }
  bare = Href.on_this_site(router.url.cut('#').0) else panic("it's this page's own address")
  if can_go_back { router.step(bare) } else { router.replace(bare) }
}
