// An essay in which five voting methods count the same voters.
import site
import ./map/opinion_map { OpinionMap }
import ./rules/count { first_choices }
import ./rules/lineup { Lineup }
import ./rules/point { Point }

const config = site.Config { base: "./" }

view Page() {
  var lineup = Lineup([Point(32, 19), Point(63, 62), Point(75, 50)])

  <main>
    <header id="top">
      <h1>"Same voters, " <em>"different winners"</em></h1>
      <OpinionMap lineup={edit @lineup} count={first_choices(@lineup.election())}/>
    </header>
  </main>
}
