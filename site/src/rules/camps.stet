// Groups methods by whom they elect.
import ./election { Election, Name }
import ./method { Method }

pub data Camp { key winner: Name, methods: List<Method> }

pub fn electing(name: Name, methods: [Method], election: Election) -> List<Method> {
  claim every it: Method {
    result.has(it) == (methods.has(it) and it.winner(election) == name)
  }

  methods.filter(it => it.winner(election) == name)
}

// Those of `others` that disagree with `method`.
pub fn against(method: Method, others: [Method], election: Election) -> List<Camp> {
  claim every camp in result {
    election.is_standing(camp.winner)
      and camp.winner != method.winner(election)
      and camp.methods.size > 0
      and every it in camp.methods { others.has(it) and it.winner(election) == camp.winner }
  }

  // No disagreement is left out.
  claim every other in others {
    if other.winner(election) returns theirs {
      theirs == method.winner(election) or any camp in result { camp.methods.has(other) }
    }
  }

  elected = method.winner(election)
  var found = List<Camp>()
  for at, candidate in election.candidates {
    invariant every other in others {
      if other.winner(election) returns theirs {
        if theirs != elected and election.candidates[..at].any(it => it.name == theirs) {
          any camp in found { camp.methods.has(other) }
        }
      }
    }

    if candidate.name == elected { continue }
    methods = electing(candidate.name, others, election)
    if not methods.is_empty() { found.push(Camp { winner: candidate.name, methods }) }
  }

  found
}
