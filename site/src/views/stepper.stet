// Steps through a walk, forward and back, and draws it as it stands at that turn.
import ../coding/branches { Trail }
import ../coding/comparison { Both }
import ../coding/sound_rules { Rule }
import ../coding/walk { walk }
import ./commentary { Commentary }
import ./controls { Controls }
import ./ledger { Ledger }
import ./railway { Railway }

const time_per_turn = 1200ms

pub view Stepper(trails: Both<Trail>, names: Both<Text>, rules: [Rule]) {
  // This is none at the end, so that the walk stays there if a change of rules makes it longer.
  var chosen: Int? = none
  var is_playing = false

  live turns = walk(trails)
  live last = @turns.size - 1
  live position = min(@chosen else @last, @last)

  fn show(turn: Int) {
    @chosen = if turn < @last { max(turn, 0) } else { none }
  }

  fn go_to(turn: Int) {
    @is_playing = false
    show(turn)
  }

  fn play_or_pause() {
    if not @is_playing and @position == @last { show(0) }
    @is_playing = not @is_playing
  }

  task play {
    run while @is_playing

    while @position < @last {
      await sleep(time_per_turn)
      show(@position + 1)
    }

    @is_playing = false
  }

  <div class="stepper">
    <Controls
      turns={@turns}
      position={@position}
      is_playing={@is_playing}
      on.go={go_to(value)}
      on.play={play_or_pause()}
    />
    <Ledger turns={@turns} position={@position} on.go={go_to(value)}/>
    <div class="below">
      <Railway turns={@turns} position={@position}/>
      <Commentary turns={@turns} position={@position} names={names} rules={rules}/>
    </div>
  </div>
}
