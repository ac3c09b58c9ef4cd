// The five checks, what to do at this one, and the buttons that move a pair on.
import icons { Icon }
import ./desk
import ./guidance
import ./pair { Pair }
import ./schedule { Check }
import ./selection
import ./wording { start_time }

// A forfeit is a way to reach the first ball, so it has no place of its own here.
const checklist: List<Check> = [:roll_call, :legal_lineup, :practice, :grace, :first_ball]

pub view WalkThrough(pair: Pair) {
  live check = schedule.next_check(pair, desk.now)?.check

  <Checklist current={if @check == :forfeit { :first_ball } else { @check }}/>
  <p class="instruction">
    {guidance.instruction(pair, desk.now, desk.league, is_invented: desk.state.is_invented)}
  </p>
  <div class="moves">
    <Onward pair={pair} is_ready={@check == :first_ball}/>
    <button
      class="first-ball"
      class.primary={@check == :first_ball}
      disabled={not pair.can_start()}
      on.click={desk.take_step(pair.number, :start)}
    >
      if pair.stage is :started(ball) {
        if ball.was_missed {
          "Started {start_time(ball, desk.league)}"
        } else {
          "Started at {start_time(ball, desk.league)}"
        }
      } else {
        "Roll the first ball"
      }
    </button>
  </div>
}

view Checklist(current: Check?) {
  reached = checklist.find_where(check => check == current) else checklist.size

  <ol class="checklist">
    for i, check in checklist key i {
      <li class.done={i < reached} aria-current={if i == reached { "step" } else { none }}>
        {check.title}
      </li>
    }
  </ol>
}

// The pair's next step if it has one, and otherwise the way to the pair that needs her most.
view Onward(pair: Pair, is_ready: Bool) {
  if pair.stage == :roll_call {
    <button class="primary" on.click={desk.take_step(pair.number, :finish_roll_call)}>
      "Roll call done"
    </button>
  } else if pair.stage == :lineup_check {
    <button class="primary" on.click={desk.take_step(pair.number, :begin_practice)}>
      "Lineups checked"
    </button>
  } else if desk.most_urgent is some(next) and next != pair.number {
    <button class.primary={not is_ready} on.click={selection.open_pair(next)}>
      "On to lanes {desk.lanes(next)}" <Icon name={icons.arrow_right}/>
    </button>
  }
}
