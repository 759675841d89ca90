// Small pieces of English that the essay's sentences are built from.
import ../rules/election { Name }

pub fn listed(items: [Text]) -> Text {
  if items.size <= 1 { return items.join("") }
  "{items[..items.size - 1].join(", ")} and {items[items.size - 1]}"
}

pub fn names(people: [Name]) -> Text { listed(people.map(name => "{name.label}")) }

expect names([:ada]) == "Ada" and names([:ada, :ben, :dev]) == "Ada, Ben and Dev"

pub type Piece = words(Text) | name(Name)

// Picks the candidates' names out of a sentence, so that they can be drawn in their colors.
pub fn pieces(sentence: Str) -> List<Piece> {
  for name in Name.all {
    (before, some(after)) = sentence.cut_text(name.label) else continue
    return pieces(before) + [:name(name)] + pieces(after)
  }

  if sentence.is_empty() { [] } else { [:words(sentence)] }
}

expect pieces("Ben beats Ada.") == [:name(:ben), :words(" beats "), :name(:ada), :words(".")]
