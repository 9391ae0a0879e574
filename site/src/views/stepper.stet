// Steps through a walk, forward and back, and draws it as it stands at that turn.
import widgets/shortcuts { Command }
import ../coding/branches { Trail }
import ../coding/comparison { Both }
import ../coding/matching { Method }
import ../coding/sound_rules { Rule }
import ../coding/walk { walk }
import ./commentary { Commentary }
import ./controls { Controls }
import ./ledger { Ledger }
import ./railway { Railway }
import ./soundex_key { SoundexKey }

const time_per_turn = 1200ms

// Each command's id is the number of turns that it moves.
const arrow_keys: List<Command<Int>> = [
  Command { id: -1, label: "Step back", keys: "left" },
  Command { id: 1, label: "Step forward", keys: "right" },
]

pub view Stepper(method: Method, trails: Both<Trail>, names: Both<Text>, rules: [Rule]) {
  // This is none at the end, so that the walk stays there if a change of rules makes it longer.
  var chosen: Int? = none
  var is_playing = false
  var listener = shortcuts.Listener()

  live walked = walk(trails)
  live last = @walked.turns.size - 1
  live position = min(@chosen else @last, @last)

  fn show(turn: Int) {
    @chosen = if turn < @last { max(turn, 0) } else { none }
  }

  fn go_to(turn: Int) {
    @is_playing = false
    show(turn)
  }

  fn play_or_pause() {
    if not @is_playing and @position == @last { show(0) }
    @is_playing = not @is_playing
  }

  task play {
    run while @is_playing

    while @position < @last {
      await sleep(time_per_turn)
      show(@position + 1)
    }

    @is_playing = false
  }

  <div class="stepper">
    <div
      class="stack"
      on.keydown={if @listener.press(event, arrow_keys) is some(move) { go_to(@position + move) }}
    >
      <Controls
        turns={@walked.turns}
        position={@position}
        is_playing={@is_playing}
        on.go={go_to(value)}
        on.play={play_or_pause()}
      />
      <Ledger turns={@walked.turns} position={@position} on.go={go_to(value)}/>
    </div>
    <div class="below">
      <div class="drawings">
        <Railway walk={@walked} position={@position}/>
        if method == :soundex { <SoundexKey steps={@walked.turns[@position].steps}/> }
      </div>
      <Commentary walk={@walked} position={@position} names={names} rules={rules}/>
    </div>
  </div>
}
