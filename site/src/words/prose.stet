import ./phrases

// Draws a sentence with each candidate's name in their color.
pub view Prose(text: Str) {
  for i, piece in phrases.pieces(text) key i {
    match piece {
      :words(words) => "{words}"
      :name(name) => <b class="name {name.name}">{name.label}</b>
    }
  }
}
