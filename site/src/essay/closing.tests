// The score of the reader's guesses.
import test_tabs
import ../reader { section }

with test_tabs

test "the closing words score the guesses that were made, and not those that were skipped" {
  page = section("closing")
  expect page.count(".score") == 0
  page.chapter(:plurality).click(".choice.ada")
  page.chapter(:runoff).click(".choice.ada")
  page.chapter(:points).click(".skip")
  expect page.texts(".score")[0].starts_with("You called 1 of 2 elections correctly,")
}

test "a reader whose guesses are all right is told so, after one guess and after five" {
  page = section("closing")
  page.chapter(:plurality).click(".choice.ada")
  expect page.texts(".score")
    == ["You called 1 of 1 election correctly. The club could use a teller like you."]
  page.chapter(:runoff).click(".choice.ben")
  page.chapter(:points).click(".choice.dev")
  page.chapter(:approval).click(".choice.cleo")
  page.chapter(:head_to_head).click(".choice.ben")
  expect page.texts(".score")[0].starts_with("You called 5 of 5 elections correctly.")
}
