// The buttons and the slider that move through a walk.
import icons { Icon }
import ../coding/walk { Turn }

pub view Controls(turns: [Turn], position: Int, is_playing: Bool, on.go: Int, on.play) {
  live last = turns.size - 1

  <div class="controls" role="group" aria-label="Stepping">
    <button class="primary play" on.click={on.play()}>
      <Icon name={if is_playing { icons.pause } else { icons.play }}/>
      if is_playing { "Pause" } else if position == @last { "Replay" } else { "Play" }
    </button>
    <Move label="Go to the start" is_off={position == 0} on.click={on.go(0)}>
      <Icon name={icons.chevron_first}/>
    </Move>
    <Move label="Step back" is_off={position == 0} on.click={on.go(position - 1)}>
      <Icon name={icons.chevron_left}/>
    </Move>
    <Move label="Step forward" is_off={position == @last} on.click={on.go(position + 1)}>
      <Icon name={icons.chevron_right}/>
    </Move>
    <Move label="Go to the end" is_off={position == @last} on.click={on.go(@last)}>
      <Icon name={icons.chevron_last}/>
    </Move>
    <input
      type="range"
      aria-label="Step"
      min="0"
      max={@last}
      value={position}
      on.input={on.go(value)}
    />
    <span class="position">"Step {position} of {@last}"</span>
    if turns.find_where(turn => turn.standing == :parting) is some(parting) {
      <button on.click={on.go(parting)}><Icon name={icons.split}/>"Go to where they part"</button>
    } else if turns.find_where(turn => turn.standing is :meeting | :uneven) is some(difference) {
      <button on.click={on.go(difference)}>
        <Icon name={icons.merge}/>"Go to where they differ"
      </button>
    }
  </div>
}

// A disabled button would lose the focus, which would strand someone who steps to either end.
view Move(label: Str, is_off: Bool, children: view(), ...button) {
  <button class="icon" aria-label={label} data-tip={label} aria-disabled={is_off} ...>
    children()
  </button>
}
