import widgets/dialog
import widgets/toasts
import ./board { Board }
import ./desk
import ./masthead { Masthead }
import ./pair_panel { PairPanel }

view Page() {
  <div class="page" on.keydown.escape={desk.close_pair()}>
    <Masthead/>
    <main class.has-panel={desk.opened is not none}>
      <div class="house">
        <Board/>
      </div>
      if desk.opened is some(number) {
        <PairPanel key={number} pair={desk.night.pairs[number]}/>
      }
    </main>
    <dialog.ConfirmDialog/>
    <toasts.ToastList/>
  </div>
}
