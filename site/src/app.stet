import widgets/dialog
import widgets/toasts
import ./board { Board }
import ./desk
import ./late_arrival { ArrivalDialog, StillToCome }
import ./masthead { Masthead }
import ./pair_panel { PairPanel }
import ./prompter { Prompter }

view Page() {
  <div class="page" on.keydown.escape={desk.close_pair()}>
    <Masthead/>
    <Prompter/>
    <main class.has-panel={desk.opened is not none}>
      <div class="house">
        <Board/>
        <StillToCome/>
      </div>
      if desk.opened is some(number) {
        <PairPanel key={number} pair={desk.night.pairs[number]}/>
      }
    </main>
    if desk.latecomer is some((number, spot)) {
      <ArrivalDialog pair={desk.night.pairs[number]} spot={spot}/>
    }
    <dialog.ConfirmDialog/>
    <toasts.ToastList/>
  </div>
}
