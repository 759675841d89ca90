// A chapter introduces one method, asks for a guess, and then hands the reader the map.
import ../bench/bench { Bench }
import ../map/still_map { StillMap }
import ../rules/election { Name }
import ../rules/lineup { Lineup }
import ../rules/method { Method }
import ../words/phrases
import ../words/prose { Prose }
import ./guesses { Guess }
import ./introductions { Introduction }
import ./puzzle_card { PuzzleCard }
import ./setups

pub view Chapter(method: Method) {
  live start = setups.introducing(method)
  var lineup = @start

  fn make_guess(guess: Guess) {
    guesses.record(method, guess)
    Window.scroll_into_view("result-{method.name}")
  }

  <section class="chapter" id={method.name}>
    <div class="essay">
      <p class="kicker">"{Int(method) + 1} · {phrases.title(method)}"</p>
      <h2>{introductions.headline(method)}</h2>
      <Introduction method={method}/>
    </div>
    // This takes the focus when the question's buttons go.
    <div class="exhibit" tabindex="-1">
      if guesses.made.get(method) is some(guess) {
        <Bench
          id="result-{method.name}"
          method={method}
          compared={Method.all[..Int(method)]}
          lineup={edit @lineup}
          start={@start}
        >
          view above_result() {
            if guess is :chose(name) {
              <Feedback
                guessed={name}
                answer={guesses.answer(method)}
                is_untouched={@lineup == @start}
              />
            }
          }
          view below_map() { <PuzzleCard method={method} lineup={edit @lineup}/> }
        </Bench>
      } else {
        <Question method={method} lineup={@lineup} on.guess={make_guess(value)}/>
      }
    </div>
  </section>
}

view Question(method: Method, lineup: Lineup, on.guess: Guess) {
  <div class="bench">
    <StillMap lineup={lineup} on.pick={on.guess(:chose(value))}/>
    <div class="question">
      <p class="kicker">"Your guess"</p>
      <h3>"Who will win?"</h3>
      <p>{introductions.clue(method)}</p>
      <div class="choices">
        for candidate in lineup.candidates {
          <button class="choice {candidate.name.name}" on.click={on.guess(:chose(candidate.name))}>
            {candidate.name.label}
          </button>
        }
      </div>
      <button class="link skip" on.click={on.guess(:skipped)}>"Just count the votes"</button>
    </div>
  </div>
}

view Feedback(guessed: Name, answer: Name, is_untouched: Bool) {
  live outcome = match (guessed == answer, is_untouched) {
    (true, true) => "and you’re right"
    (true, false) => "which was right for the first lineup"
    (false, true) => "but the count says otherwise"
    (false, false) => "but {answer.label} won in the first lineup"
  }

  <p class="feedback"><Prose text="You guessed {guessed.label}, {@outcome}."/></p>
}
