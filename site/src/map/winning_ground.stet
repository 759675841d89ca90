import worker
import ../rules/election { Name }
import ../rules/lineup { Lineup }
import ../rules/method { Method }
import ../rules/point { Point }
import ../rules/prospects { Strip }

// Shades everywhere that one candidate would win, if the others stayed where they are.
pub view WinningGround(method: Method, lineup: Lineup, name: Name) {
  var strips: List<Strip>? = none
  live rivals = with_parked(lineup, name)

  task search {
    restart on method, @rivals, name

    @strips = none

    // This is some 8,000 elections, so it waits for a pause in a rival's drag.
    await sleep(100ms)
    @strips = await find_in_worker(method, @rivals, name)
  }

  match @strips {
    none => <text class="map-note" x="50" y="73">"Trying every spot…"</text>
    some([]) => <text class="map-note" x="50" y="73">"{name.label} can’t win from anywhere."</text>
    some(found) => <path
      class="winning-ground {name.name}"
      transform="translate(-0.5 -0.5)"
      d={outline(found)}
    />
  }
}

// If the worker can't be loaded, the page does the work itself.
fn find_in_worker(method: Method, take lineup: Lineup, name: Name) -> List<Strip> {
  found = await worker.run(() => prospects.find(method, lineup, name))
  found else prospects.find(method, lineup, name)
}

// The answer doesn't depend on where this candidate is now, so dragging them needs no new search.
fn with_parked(take lineup: Lineup, name: Name) -> Lineup {
  lineup.move(name, Point(0, 0))
  lineup
}

fn outline(strips: [Strip]) -> Text {
  strips.map(it => "M{it.x} {it.y}h{it.length}v1H{it.x}Z").join("")
}
