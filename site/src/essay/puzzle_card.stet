import icons { Icon }
import ../rules/lineup { Lineup }
import ../rules/method { Method }
import ../words/prose { Prose }
import ./puzzles

must not panic

pub view PuzzleCard(method: Method, edit lineup: Lineup) {
  live is_solved = puzzles.is_solved(method, @lineup)

  <aside class="puzzle" class.solved={@is_solved} tabindex="-1">
    <Icon name={if @is_solved { icons.circle_check } else { icons.puzzle }}/>
    <p aria-live="polite">
      if @is_solved {
        <strong>"That’s it. "</strong> <Prose text={puzzles.moral(method, @lineup.election())}/>
      } else {
        <strong>"Try this. "</strong> <Prose text="{puzzles.prompt(method)} "/>
        if not @lineup.withdrawn.is_empty() { "Everyone has to be standing. " }
        <button class="link" on.click={@lineup = puzzles.solution(method)}>"Show me"</button>
      }
    </p>
  </aside>
}
