// The button that copies a link to the last map.
import browser
import icons { Icon }
import widgets/toasts
import ../rules/lineup { Lineup }
import ../rules/map_code

pub view CopyLinkButton(lineup: Lineup) {
  <button class="small share" on.click={copy_link(lineup)}>
    <Icon name={icons.link}/> "Copy a link to this map"
  </button>
}

action copy_link(lineup: Lineup) {
  skip if running

  link = "{window.origin}{window.location.pathname}?{map_code.write_query(lineup)}#all"
  if await Copier.copy_text(link) is :copied {
    toasts.show("The link is copied.", kind: :success)
  } else {
    toasts.show("This browser wouldn’t copy it. The link is {link}", duration: 0s)
  }
}

// The tests' browser always allows a copy, so a test answers this port to refuse one.
pub port Copier {
  copy_text(text: Str) within forever -> copied | refused
}

pub data BrowserCopier {}

pub BrowserCopier is Copier {
  fn copy_text(self, text: Str) -> Copier.copy_text {
    if await Clipboard.write(text) { :copied } else { :refused }
  }
}
