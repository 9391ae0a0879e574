// What one turn did to each name, in words, with its codes so far.
import ../coding/comparison { Both, Side }
import ../coding/progress { Progress }
import ../coding/rule_book { rule_text }
import ../coding/sound_rules { Rule }
import ../coding/walk { Turn, Walk }
import ./explanations { explain_step, explain_turn }
import ./long_codes { MoreCodes, shown_codes }
import ./rule_editor

pub view Commentary(walk: Walk, position: Int, names: Both<Text>, rules: [Rule]) {
  turns = walk.turns

  <div class="commentary">
    <p class="standing" role="status">{explain_turn(walk, position, names)}</p>
    for side in Side.all if turns[turns.size - 1].progress.of(side).taken > 0 {
      <Note side={side} name={names.of(side)} turn={turns[position]} rules={rules}/>
    }
  </div>
}

view Note(side: Side, name: Str, turn: Turn, rules: [Rule]) {
  progress = turn.progress.of(side)

  <div class="note side-{side.name}">
    <h3>{name}</h3>
    if turn.steps.of(side) is some(step) {
      if step.reason is :rule(index) {
        <p class="applied">
          <code>{rule_text(rules[index])}</code>
          " "
          <button class="link" on.click={rule_editor.go_to_line(rules[index].line)}>
            "Edit line {rules[index].line}"
          </button>
        </p>
      }
      <p class="why">{explain_step(step, name, rules)}</p>
    } else if turn.standing != :starting {
      <p class="why muted">
        if progress.is_finished {
          "It has been read to the end."
        } else {
          "It waits for the other."
        }
      </p>
    }
    <Codes progress={progress} other={turn.progress.of(side.other())}/>
  </div>
}

// Green is kept for a code that both names end with, since that alone is a match.
view Codes(progress: Progress, other: Progress) {
  var shows_all = false

  codes = progress.codes.filter(code => code != "")
  is_over = progress.is_finished and other.is_finished

  <p class="codes">
    <span class="eyebrow">
      if progress.is_finished { {codes.size.with_noun("code", "codes")} } else { "So far" }
    </span>
    for code in shown_codes(codes, @shows_all) {
      " "
      <code class="code" class.shared={is_over and other.codes.has(code)}>{code}</code>
    }
    if progress.codes.has("") and not progress.is_finished {
      " " <span class="muted">"(nothing)"</span>
    }
    <MoreCodes count={codes.size} shows_all={edit @shows_all}/>
  </p>
}
