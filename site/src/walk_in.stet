// Fills a place with someone who isn't on the league's list of substitutes.
import widgets/dialog
import ./desk
import ./guidance
import ./league { Bowler, Substitute }
import ./pair { Pair, Spot }
import ./typed { average_rule, name_rule, read_average, read_name }

pub view WalkInDialog(pair: Pair, spot: Spot, on.close) {
  var typed_name = ""
  var typed_average = ""
  var problem: Text? = none

  fn refuse(reason: Str) { @problem = reason }

  fn send_in() {
    name = read_name(@typed_name) else return refuse("The name {name_rule}.")
    average = read_average(@typed_average) else return refuse("The average {average_rule}.")
    bowler = Bowler { name, average }
    if desk.night.is_taken(pair.number, spot, Substitute.from(bowler)) {
      return refuse(guidance.explain(:name_is_taken(name), desk.night))
    }

    if desk.walk_in(pair.number, spot, bowler) { on.close() }
  }

  title = "Someone else for {pair.place(spot).regular.name}"

  <dialog.AlertDialog aria-label={title} on.close={on.close()}>
    <h2>{title}</h2>
    <form on.submit={send_in()}>
      <label>"Name" <input autocomplete="off" value={edit @typed_name}/></label>
      <label>
        "Average" <input inputmode="numeric" autocomplete="off" value={edit @typed_average}/>
      </label>
      if @problem is some(problem) { <p class="problems" role="alert">{problem}</p> }
      <footer>
        <button type="button" on.click={on.close()}>"Cancel"</button>
        <button class="primary">"Send in"</button>
      </footer>
    </form>
  </dialog.AlertDialog>
}
