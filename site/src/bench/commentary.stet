// The prose that rewrites itself as the candidates move.
import ../rules/election { Election }
import ../rules/lineup { Lineup }
import ../rules/method { Method }
import ../rules/spoilers
import ../words/prose { Prose }
import ../words/spoiler_report
import ../words/tie_notices
import ../words/verdict { verdict }

pub view Verdict(method: Method, election: Election) {
  <p class="verdict"><Prose text={verdict(method, election)}/></p>
  for notice in tie_notices.in_count(method, election) { <TieNotice label="Tie" text={notice}/> }
  if method != :approval and tie_notices.on_ballots(election) is some(notice) {
    <TieNotice label="Tied ballot" text={notice}/>
  }
}

pub view TieNotice(label: Str, text: Str) {
  <p class="tie"><span class="tag">{label}</span> " " <Prose text={text}/></p>
}

pub view Spoilers(method: Method, edit lineup: Lineup) {
  live election = @lineup.election()
  live found = spoilers.find(method, @election)

  <div class="finding spoilers" tabindex="-1">
    <h4>"Spoilers"</h4>
    for name in @lineup.withdrawn {
      <p>
        <Prose text="{name.label} has withdrawn. "/>
        <button class="link" on.click={@lineup.bring_back(name)}>"Bring {name.label} back"</button>
      </p>
    }
    for spoiler in @found {
      <p class="spoiler">
        <Prose text="{spoiler_report.found(method, @election, spoiler)} "/>
        <button class="link" on.click={@lineup.withdraw(spoiler.name)}>
          "Withdraw {spoiler.name.label}"
        </button>
      </p>
    }
    if @found.is_empty() {
      <p><Prose text={spoiler_report.none_found(method, @election)}/></p>
    }
  </div>
}
