// The letters of both names in columns, one for each turn, with what each step wrote. Two rails run
// between the names, and draw apart where their codes do.
import page
import ../coding/comparison { Side }
import ../coding/steps { Step }
import ../coding/walk { Standing, Turn }

pub view Ledger(turns: [Turn], position: Int, on.go: Int) {
  // On a narrow screen the ledger scrolls sideways, and has to follow the walk.
  task follow {
    restart on position

    await next_draw()
    center_current_turn()
  }

  <div id="ledger" class="ledger">
    <div class="headings" aria-hidden="true">
      <span class="eyebrow">"Writes"</span>
      <span class="eyebrow name side-first">"First"</span>
      <span></span>
      <span class="eyebrow name side-second">"Second"</span>
      <span class="eyebrow">"Writes"</span>
    </div>
    for number in 1..turns.size {
      turn = turns[number]
      <button
        class="plain turn"
        class.unread={number > position}
        aria-label="Step {number}"
        aria-current={if number == position { "step" }}
        on.click={on.go(number)}
      >
        <Written side={:first} step={turn.steps.first} is_read={number <= position}/>
        <Tile side={:first} step={turn.steps.first}/>
        <span class="rails">
          if number <= position {
            <Rails before={turns[number - 1].standing} after={turn.standing}/>
          }
        </span>
        <Tile side={:second} step={turn.steps.second}/>
        <Written side={:second} step={turn.steps.second} is_read={number <= position}/>
      </button>
    }
  </div>
}

fn center_current_turn() {
  frame = page.rect("#ledger") else return
  start = page.rect("#ledger .turn") else return
  current = page.rect("#ledger [aria-current]") else start
  left = current.x - start.x - (frame.width - current.width) / 2.0
  Window.scroll("ledger", left.to_int_clamped(0, 1_000_000), 0)
}

view Tile(side: Side, step: Step?) {
  match step {
    some(taken) if taken.letters.is_empty() => <span class="tile end side-{side.name}">"end"</span>
    some(taken) => <span class="tile side-{side.name}">{taken.letters}</span>
    none => <span class="tile waiting side-{side.name}"></span>
  }
}

view Written(side: Side, step: Step?, is_read: Bool) {
  <span class="written side-{side.name}">
    if is_read and step is some(taken) {
      for i, reading in taken.readings key i {
        if i > 0 { <span class="or">"or"</span> }
        if reading.is_empty() {
          <span class="silent" data-tip="Nothing is written">"–"</span>
        } else {
          <code class="code">{reading}</code>
        }
      }
    }
  </span>
}

// How far each rail is from the middle, in a drawing that's 40 high.
table spread(standing: Standing) -> Int {
  :starting or :alone or :alike or :meeting => 2
  :uneven                                   => 7
  :parting or :apart                        => 15
}

view Rails(before: Standing, after: Standing) {
  (from, to) = (spread(before), spread(after))

  if after != :alone {
    <svg viewBox="0 -20 100 40" preserveAspectRatio="none" aria-hidden="true">
      <path class="side-first" d="M0 {-from} C30 {-from} 20 {-to} 50 {-to} H100"/>
      <path class="side-second" d="M0 {from} C30 {from} 20 {to} 50 {to} H100"/>
    </svg>
  }
  if after == :meeting { <span class="mark meet">"meet"</span> }
  if after == :parting { <span class="mark part">"part"</span> }
}
