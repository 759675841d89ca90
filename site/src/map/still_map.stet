import ../rules/election { Name }
import ../rules/lineup { Lineup }
import ../words/caption
import ./layers
import ./placing { percent_across, percent_down }

must not panic

// The map before a guess. It gives nothing away, and its candidates are picked and not dragged.
pub view StillMap(lineup: Lineup, on.pick: Name) {
  <figure class="opinion-map still">
    <div class="sheet">
      <layers.Ground>
        <layers.Grid/>
        for dot in layers.dots_from_the_bottom(lineup.club, none) { <layers.Dot dot={dot}/> }
      </layers.Ground>
      for candidate in lineup.candidates {
        <button
          class="plain token {candidate.name.name}"
          aria-label="Guess {candidate.name.label}"
          style.left="{percent_across(candidate.at)}%"
          style.top="{percent_down(candidate.at)}%"
          on.click={on.pick(candidate.name)}
        >
          {candidate.name.label}
        </button>
      }
    </div>
    <figcaption>{caption.before_guess}</figcaption>
  </figure>
}
