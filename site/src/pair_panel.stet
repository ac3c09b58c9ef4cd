// Everything about one pair, beside the board.
import icons { Icon }
import ./desk
import ./house_rules { handicap_percent }
import ./league { lanes }
import ./lineup_card { LineupCard }
import ./pair { Pair }
import ./walk_through { WalkThrough }
import ./wording

pub view PairPanel(pair: Pair) {
  <section id="panel" class="panel" aria-label="Lanes {lanes(pair.number)}" tabindex="-1">
    <header>
      <h2>"Lanes {lanes(pair.number)}"</h2>
      <button class="ghost icon close" aria-label="Back to the board" on.click={desk.close_pair()}>
        <Icon name={icons.x}/>
      </button>
    </header>
    <WalkThrough pair={pair}/>
    <div class="lineups">
      <LineupCard pair={pair} side={:left}/>
      <LineupCard pair={pair} side={:right}/>
    </div>
    <HandicapLine pair={pair}/>
  </section>
}

view HandicapLine(pair: Pair) {
  <p class="handicap">
    <span>"Handicap: " <b>{wording.describe(pair.handicap(), pair)}</b> " "</span>
    <small>
      "{handicap_percent}% of the {(pair.left.total() - pair.right.total()).abs()} between them"
    </small>
  </p>
}
