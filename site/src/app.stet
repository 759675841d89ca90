// An essay in which five voting methods count the same voters.
import site
import widgets/toasts
import ./essay/chapter { Chapter }
import ./essay/closing { Closing }
import ./essay/finale { Finale }
import ./essay/opening { Opening }
import ./rules/method { Method }

const config = site.Config { base: "./" }

view Page() {
  <main>
    <Opening/>
    for method in Method.all { <Chapter method={method}/> }
    <Finale/>
    <Closing/>
  </main>
  <toasts.ToastList/>
}
