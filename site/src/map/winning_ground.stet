import ../rules/election { Name }
import ../rules/lineup { Lineup }
import ../rules/method { Method }
import ../rules/point { Point }
import ../rules/prospects { Shade, Strip }

must not panic

const rows_a_frame = 2

// Shades everywhere that one candidate would win, if the others stayed where they are.
pub view WinningGround(method: Method, lineup: Lineup, name: Name) {
  var strips = List<Strip>()
  var is_finished = false

  // The answer doesn't depend on where this candidate is now, so dragging them needs no new search.
  live rivals = lineup.with_moved(name, Point(0, 0))

  // Nor does it depend on where a member at home is.
  live counted = @rivals.election()

  // This is some 8,000 elections, so it sweeps down the map and lets the page draw as it goes.
  task search {
    restart on method, @counted, name

    @strips = []
    @is_finished = false
    for y in 0..=point.height {
      if y % rows_a_frame == 0 { _ = await Window.next_frame() }
      @strips.append(prospects.in_row(method, @rivals, name, y))
    }

    @is_finished = true
  }

  if not @strips.is_empty() {
    <g class="winning-ground {name.name}" transform="translate(-0.5 -0.5)">
      for shade in Shade.all {
        <path class="shade {shade.name}" d={outline(@strips.filter(it => it.shade == shade))}/>
      }
    </g>
  } else {
    <text class="map-note" x="50" y="73">
      if @is_finished { "{name.label} can’t win from anywhere." } else { "Trying every spot…" }
    </text>
  }
}

fn outline(strips: [Strip]) -> Text {
  strips.map(it => "M{it.x} {it.y}h{it.length}v1H{it.x}Z").join("")
}
