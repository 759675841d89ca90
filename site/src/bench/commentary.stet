// The prose that rewrites itself as the candidates move.
import ../rules/election { Election }
import ../rules/method { Method }
import ../words/prose { Prose }
import ../words/tie_notices
import ../words/verdict { verdict }

pub view Verdict(method: Method, election: Election) {
  <p class="verdict"><Prose text={verdict(method, election)}/></p>
  for notice in tie_notices.in_count(method, election) { <TieNotice label="Tie" text={notice}/> }
  if method != :approval and tie_notices.on_ballots(election) is some(notice) {
    <TieNotice label="Tied ballot" text={notice}/>
  }
}

pub view TieNotice(label: Str, text: Str) {
  <p class="tie"><span class="tag">{label}</span> " " <Prose text={text}/></p>
}
