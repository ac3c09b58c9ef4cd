import widgets/dialog
import widgets/toasts
import ./board { Board }
import ./clock_notice { ClockNotice }
import ./damage_notice { DamageNotice }
import ./desk
import ./house_clock { HouseClock }
import ./journal { Journal }
import ./late_arrival { ArrivalDialog, StillToCome }
import ./masthead { Masthead }
import ./pair_panel { PairPanel }
import ./prompter { Prompter }
import ./schedule
import ./selection

// These cover every handler on the page, including any that's added later.

// The night is never cleared unless she has said yes.
claim before desk.clear() { dialog.confirm returned true }

// A forfeit is recorded only once the grace period is over, or the team has conceded.
claim before desk.take_step(number, step) {
  step is not :forfeit(_)
    or dialog.confirm returned true
    or any schedule.is_grace_over(pair, _) returned true { pair.number == number }
}

// Nobody is taken out of a game unless she has said yes.
claim before desk.take_step(_, step) { step is not :not_here(_) or dialog.confirm returned true }

// No handler goes around those rules by calling `Journal.record` itself.
claim never uses Journal.record except [desk.take_step, desk.undo, desk.walk_in]

// A journal is told that she agreed to a speed only if she did, and nothing else sets the speed.
claim before Journal.set_speed(_, _, _, has_said_yes) {
  not has_said_yes or dialog.confirm returned true
}

claim never uses HouseClock.set_speed except [Journal.set_speed]
claim never uses HouseClock.by_device except [Journal.make_real, Journal.put_clock_right]

view Page() {
  <div class="page" on.keydown.escape={selection.close_pair()}>
    <Masthead/>
    <DamageNotice/>
    <ClockNotice/>
    <Prompter/>
    <main class.has-panel={selection.opened is not none}>
      <div class="house">
        <Board/>
        <StillToCome/>
      </div>
      if selection.opened is some(number) and desk.night.pairs.get(number) is some(pair) {
        <PairPanel key={number} pair={pair}/>
      }
    </main>
    if selection.latecomer is some((number, spot)) and desk.night.pairs.get(number) is some(pair) {
      <ArrivalDialog pair={pair} spot={spot}/>
    }
    <dialog.ConfirmDialog/>
    <toasts.ToastList/>
  </div>
}
