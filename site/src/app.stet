// An essay in which five voting methods count the same voters.
import site
import ./essay/chapter { Chapter }
import ./essay/setups
import ./map/opinion_map { OpinionMap }
import ./rules/count { first_choices }
import ./rules/method { Method }

const config = site.Config { base: "./" }

view Page() {
  var lineup = setups.opening()

  <main>
    <header id="top">
      <h1>"Same voters, " <em>"different winners"</em></h1>
      <OpinionMap lineup={edit @lineup} count={first_choices(@lineup.election())}/>
    </header>
    for method in Method.all { <Chapter method={method}/> }
  </main>
}
