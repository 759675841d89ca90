// What the reader guessed in each chapter.
import ../rules/election { Name }
import ../rules/method { Method }
import ./setups

pub type Guess = skipped | chose(Name)

pub var made = Map<Method, Guess>()

// Only the first guess counts.
pub fn record(method: Method, guess: Guess) {
  if not @made.has(method) { @made[method] = guess }
}

// A guess is about the map as it first stood, wherever the candidates have been dragged since.
pub fn answer(method: Method) -> Name { method.winner(setups.introducing(method).election()) }
