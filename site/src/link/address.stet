// Opens the link in the page's address, and takes it out once it no longer fits the last map.
import browser
import widgets/toasts
import ../essay/setups
import ../rules/lineup { Lineup }
import ../rules/map_code

// This is none if the link couldn't be read. A file's vars get their values before any task runs,
// so nothing can have taken the link out yet.
var opened = map_in_address()

pub fn starting_map() -> Lineup { @opened else setups.finale() }

task warn_if_unreadable {
  if @opened is none {
    toasts.show("That link’s map couldn’t be read, so here is the usual one.", kind: :warning)
  }
}

// This draws nothing.
pub view DropStaleLink(shown: Lineup) {
  task follow_map {
    restart on shown

    drop_if_stale(shown)

    // Back and Forward can bring the link back.
    window.on_popstate(_ => drop_if_stale(shown))
  }
}

// A browser only scrolls when it's given the address that it has already. So a link stays in the
// address just while its map is shown, and opening it at any other time loads the page afresh.
fn drop_if_stale(shown: Lineup) {
  address = URL(window.location.href)
  if address.search == "" or map_in_address() == shown { return }
  address.search = ""
  window.history.replace_state(none, "", address)
}

// An address with no link has the usual map.
fn map_in_address() -> Lineup? {
  // The router could read this, but it would take over the scrolling after a reload.
  query = URLSearchParams(window.location.search)
  map_code.parse_query(query.get("map"), query.get("club"), setups.finale())
}
