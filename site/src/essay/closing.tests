// The score of the reader's guesses.
import test_tabs
import ../reader { section }

with test_tabs

test "the closing words score the guesses that were made, and not those that were skipped" {
  page = section("closing")
  expect page.count(".score") == 0
  page.chapter(:plurality).click(".choice.ada")
  page.chapter(:runoff).click(".choice.ada")
  page.chapter(:points).click(".skip")
  expect page.texts(".score")[0].starts_with("You called 1 of 2 elections correctly,")
}
