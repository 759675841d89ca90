// The essay's last words, and how the reader's guesses went.
import ../rules/method { Method }
import ./guesses

must not panic

pub view Closing() {
  live guessed = Method.all.filter(it => guesses.made.get(it) is some(:chose(_)))
  live right = @guessed.count(it => guesses.made.get(it) == :chose(guesses.answer(it)))

  <section class="chapter" id="closing">
    <div class="essay">
      <p class="kicker">"Any other business"</p>
      <h2>"So who should be president?"</h2>
      if not @guessed.is_empty() {
        <p class="score">
          "You called {@right} of {@guessed.size.with_noun("election", "elections")} correctly"
          if @right == @guessed.size {
            ". The club could use a teller like you."
          } else {
            ", with every member’s opinion in plain sight."
          }
        </p>
      }
      <p>
        "None of these methods made a mistake. They answer different questions. Who has the most fans? Who outlasts the rest? Who ranks best on average? Whom can most people accept? Who would beat anyone else? Often one person is the answer to all five. When the answers differ, choosing the method is choosing the president, so a club does well to choose it before it knows who is standing."
      </p>
      <p>
        "Our members are simpler than real ones. They care about just two things, and never vote tactically. Their standards don’t shift with who is on the ballot, which is why approval has no spoilers here. And we placed the candidates to cause trouble. Drag one of them toward the middle of the club, and you’ll see how quickly the methods can make peace."
      </p>
    </div>
  </section>
}
