// The prose that rewrites itself as the candidates move.
import ../rules/camps
import ../rules/election { Election }
import ../rules/lineup { Lineup }
import ../rules/method { Method }
import ../words/disagreement
import ../words/phrases
import ../words/prose { Prose }
import ../words/spoiler_report
import ../words/tie_notices
import ../words/verdict { verdict }

must not panic

pub view Verdict(method: Method, lineup: Lineup) {
  live election = lineup.election()

  <p class="verdict"><Prose text={verdict(method, @election)}/></p>
  <DrawsAndTies method={method} election={@election} draw_label="Draw" tie_label="Tie"/>
  <TiedBallots lineup={lineup}/>
}

pub view TiedBallots(lineup: Lineup) {
  if tie_notices.on_ballots(lineup) is some(notice) {
    <TieNotice label="Tied ballot" text={notice}/>
  }
}

pub view TieNotice(label: Str, text: Str) {
  <p class="tie"><span class="tag">{label}</span> " " <Prose text={text}/></p>
}

pub view Spoilers(method: Method, edit lineup: Lineup) {
  live election = @lineup.election()
  live reports = spoiler_report.all(method, @election)

  <div class="finding spoilers" tabindex="-1">
    <h4>"Spoilers"</h4>
    for name in @lineup.withdrawn {
      <p>
        <Prose text="{name.label} has withdrawn. "/>
        <button class="link" on.click={@lineup.bring_back(name)}>"Bring {name.label} back"</button>
      </p>
    }
    for report in @reports {
      <p class="spoiler">
        <Prose text="{report.words} "/>
        <button class="link" on.click={@lineup.withdraw(report.spoiler)}>
          "Withdraw {report.spoiler.label}"
        </button>
      </p>
    }
    if @reports.is_empty() {
      <p><Prose text={spoiler_report.none_found(method, @election)}/></p>
    }
    for notice in spoiler_report.ties_in_other_recounts(method, @election) {
      <TieNotice label="Recount tie" text={notice}/>
    }
  </div>
}

// What the other methods make of the same ballots.
pub view Comparison(method: Method, others: [Method], election: Election) {
  live winner = method.winner(election)
  live allies = camps.electing(@winner, others, election)

  if others.is_empty() { return }
  <div class="finding comparison">
    <h4>"The same voters, counted another way"</h4>
    for camp in camps.against(method, others, election) {
      <p class="disagreement">
        <strong>
          <Prose text="{phrases.titles(camp.methods)} would elect {camp.winner.label}. "/>
        </strong>
        <Prose text={disagreement.explain(method, camp, election)}/>
      </p>
    }
    if not @allies.is_empty() {
      <p><Prose text="{phrases.titles(@allies)} would elect {@winner.label} too."/></p>
    }
    <Ties methods={others} election={election}/>
  </div>
}

// Each method is set against those before it, so every pair comes up once.
pub view EveryDisagreement(election: Election) {
  <details>
    <summary>"Why do they disagree?"</summary>
    for i, method in Method.all key i {
      for camp in camps.against(method, Method.all[..i], election) {
        <p class="disagreement">
          <strong>
            "{phrases.titles(camp.methods)} against {phrases.title(method).lower_ascii()}. "
          </strong>
          <Prose text={disagreement.explain(method, camp, election)}/>
        </p>
      }
    }
    if camps.against(:plurality, Method.all, election).is_empty() { <p>"Just now, they don’t."</p> }
  </details>
}

// The draws and ties of several methods, each labeled with its method.
pub view Ties(methods: [Method], election: Election) {
  for method in methods {
    title = phrases.title(method)
    <DrawsAndTies
      method={method}
      election={election}
      draw_label="{title} draw"
      tie_label="{title} tie"
    />
  }
}

view DrawsAndTies(method: Method, election: Election, draw_label: Str, tie_label: Str) {
  if tie_notices.on_draws(method, election) is some(notice) {
    <TieNotice label={draw_label} text={notice}/>
  }
  for notice in tie_notices.in_count(method, election) {
    <TieNotice label={tie_label} text={notice}/>
  }
}
