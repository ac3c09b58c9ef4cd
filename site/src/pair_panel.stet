// Everything about one pair, beside the board.
import icons { Icon }
import ./desk
import ./league { lanes }
import ./pair { Pair }
import ./walk_through { WalkThrough }

pub view PairPanel(pair: Pair) {
  <section id="panel" class="panel" aria-label="Lanes {lanes(pair.number)}" tabindex="-1">
    <header>
      <h2>"Lanes {lanes(pair.number)}"</h2>
      <button class="ghost icon close" aria-label="Back to the board" on.click={desk.close_pair()}>
        <Icon name={icons.x}/>
      </button>
    </header>
    <WalkThrough pair={pair}/>
  </section>
}
