// Links to a park's rock: making one, and taking one from the page's address.
import browser
import router
import widgets/toasts
import ./rules/link
import ./rules/rock { Rock }

// The clipboard is behind a port of our own, so that a test can have it refuse.
pub port Copier {
  write(text: Str) within 5s -> copied | refused
}

pub data BrowserCopier {}

pub BrowserCopier is Copier {
  fn write(self, text: Str) -> Copier.write {
    if await Clipboard.write(text) { :copied } else { :refused }
  }
}

// A link that the browser wouldn't copy, for the visitor to copy by hand.
pub var uncopied: Text? = none

pub action share(rock: Rock) {
  restart if running

  address = "{window.origin}{window.location.pathname}#{link.fragment_of(rock)}"
  if await Copier.write(address) is :copied {
    toasts.show("A link to this rock has been copied.", kind: :success)
  } else {
    @uncopied = address
  }
}

pub fn put_link_away() { @uncopied = none }

// The rock in the page's address, if there is any and it isn't damaged.
pub fn linked_rock() -> Rock? {
  if not link.is_link(router.fragment()) { return none }
  rock = link.rock_in(router.fragment())
  if rock is none {
    toasts.show("That link is damaged", kind: :warning, duration: 0s)
    forget_link()
  }

  rock
}

// Takes the link out of the address, so that a reload doesn't open it again.
pub fn forget_link() {
  router.replace(Href.on_this_site(router.url.cut('#').0) else "/")
}
