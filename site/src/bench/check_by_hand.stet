// The button that opens a count's worksheet.
import icons { Icon }
import widgets/dialog
import widgets/tabs
import ../rules/lineup { Lineup }
import ../rules/method { Method }
import ../words/phrases
import ./match_points { MatchPoints }
import ./pick { Pick }
import ./tallies
import ./worksheet { Sheet, Worksheet }

must not panic

pub view CheckByHand(method: Method, lineup: Lineup, edit picked: Pick, pile_table: view(Sheet)) {
  <Opener method={method} lineup={lineup}>
    <Sheets method={method} lineup={lineup} picked={edit @picked} pile_table={pile_table}/>
  </Opener>
}

// Where no method has been chosen, the reader chooses one in the dialog.
pub view CheckAnyMethod(lineup: Lineup, pile_table: view(Sheet)) {
  var method = Method.plurality
  var picked = Pick.first

  <Opener method={@method} lineup={lineup}>
    <tabs.Tabs
      id="checked"
      aria-label="Method to check"
      items={Method.all}
      selected={@method}
      on.select={@method = value}
    >
      view label(tab) { {phrases.title(tab)} }
    </tabs.Tabs>
    <tabs.Panel id="checked">
      <Sheets method={@method} lineup={lineup} picked={edit @picked} pile_table={pile_table}/>
    </tabs.Panel>
  </Opener>
}

view Opener(method: Method, lineup: Lineup, children: view()) {
  var is_open = false

  <button
    class="small check"
    disabled={method.counts(lineup.election()).is_empty()}
    on.click={@is_open = true}
  >
    <Icon name={icons.tally_5}/> "Check by hand"
  </button>
  if @is_open {
    <dialog.Dialog class="worksheet" aria-label="Check by hand" on.close={@is_open = false}>
      <header>
        <h3>"{phrases.title(method)}, counted by hand"</h3>
        <button on.click={@is_open = false}>"Close"</button>
      </header>
      children()
    </dialog.Dialog>
  }
}

// The reader can pick another round or match without leaving the dialog.
view Sheets(method: Method, lineup: Lineup, edit picked: Pick, pile_table: view(Sheet)) {
  live counts = method.counts(lineup.election())

  if method == :head_to_head {
    <MatchPoints election={lineup.election()} pile_table={pile_table}/>
  }
  <tallies.Splits method={method} counts={@counts} picked={edit @picked}/>
  if @counts.get(@picked.position(method, @counts)) is some(count) {
    <Worksheet lineup={lineup} count={count} pile_table={pile_table}/>
  }
}
