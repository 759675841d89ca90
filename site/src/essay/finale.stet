// The last map, where all five methods count at once.
import browser
import icons { Icon }
import widgets/tabs
import widgets/toasts
import ../bench/bench { Bench }
import ../map/editing { Editing }
import ../rules/election { Name }
import ../rules/lineup { Lineup }
import ../rules/map_code
import ../rules/method { Method }
import ./club_controls { ClubControls }
import ./outcome { Outcome }
import ./setups

pub view Finale() {
  var lineup = setups.finale()
  var method = Method.plurality
  var editing = Editing.off

  task open_shared_map {
    if map_in_address() is some(shared) {
      @lineup = shared
    } else {
      toasts.show("That link’s map couldn’t be read, so here is the usual one.", kind: :warning)
    }
  }

  // This has to start after the task above.
  task keep_address_true {
    restart on @lineup

    drop_stale_link(@lineup)

    // Back and Forward can bring the link back.
    window.on_popstate(_ => drop_stale_link(@lineup))
  }

  <section class="chapter" id="all">
    <div class="essay">
      <p class="kicker">"6 · All five at once"</p>
      <h2>"The annual general meeting"</h2>
      <p>
        "Nobody will give way, so the secretary has five candidates stand and counts the votes all five ways, hoping that it won’t matter. Her first try gives five presidents. Pick a method to hear its case against the others, and then see whether you can make all five agree."
      </p>
      <p>
        "The voters matter as much as the candidates, and on this map you can change them too. Split the club into two camps, or gather it into one crowd, and see how often the methods agree as you drag the candidates about. The committee’s nine ballots are few enough to count yourself. Or turn on “Edit the club”, and move members or send them home. All five methods count just those who vote, so with an even turnout, a head-to-head match can be drawn."
      </p>
    </div>
    <div class="exhibit">
      <p class="spread" aria-live="polite">{spread(@lineup)}</p>
      <tabs.Tabs
        id="methods"
        class="outcomes"
        aria-label="Methods"
        items={Method.all}
        selected={@method}
        on.select={@method = value}
      >
        view label(tab) { <Outcome method={tab} election={@lineup.election()}/> }
      </tabs.Tabs>
      <tabs.Panel id="methods">
        <Bench
          method={@method}
          compared={Method.all.filter(it => it != @method)}
          lineup={edit @lineup}
          start={setups.finale()}
          editing={edit @editing}
        >
          view above_tools() {
            <ClubControls club={edit @lineup.club} editing={edit @editing}/>
          }
          view below_map() {
            <button class="small share" on.click={copy_link(@lineup)}>
              <Icon name={icons.link}/> "Copy a link to this map"
            </button>
          }
        </Bench>
      </tabs.Panel>
    </div>
  </section>
}

fn map_in_address() -> Lineup? {
  // The router could read this, but it would take over the scrolling after a reload.
  query = URLSearchParams(window.location.search)
  map_code.parse_query(query.get("map"), query.get("club"), setups.finale())
}

// A browser only scrolls when it's given the address that it has already. So a link stays in the
// address just while its map is shown, and opening it at any other time loads the page afresh.
fn drop_stale_link(shown: Lineup) {
  address = URL(window.location.href)
  if address.search == "" or map_in_address() == shown { return }
  address.search = ""
  window.history.replace_state(none, "", address)
}

// The tests' browser always allows a copy, so a test answers this port to refuse one.
pub port Copier {
  copy_text(text: Str) within forever -> copied | refused
}

pub data BrowserCopier {}

pub BrowserCopier is Copier {
  fn copy_text(self, text: Str) -> Copier.copy_text {
    if await Clipboard.write(text) { :copied } else { :refused }
  }
}

action copy_link(lineup: Lineup) {
  skip if running

  link = "{window.origin}{window.location.pathname}?{map_code.write_query(lineup)}#all"
  if await Copier.copy_text(link) is :copied {
    toasts.show("The link is copied.", kind: :success)
  } else {
    toasts.show("This browser wouldn’t copy it. The link is {link}", duration: 0s)
  }
}

fn spread(lineup: Lineup) -> Text {
  winners: Set<Name> = Set.of(Method.all.map(method => method.winner(lineup.election())))
  if winners.size == 1 { "All five methods agree." } else { "{winners.size} different winners" }
}
