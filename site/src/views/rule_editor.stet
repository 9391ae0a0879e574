// The society's rules, which are kept in this browser, and the field in which they're edited.
import browser
import icons { Icon }
import storage
import extra/code_view { CodeField, Mark }
import ../coding/rule_book { Problem, read_rule_book, starter_text }
import ./replacing { OpenButton, keeper }

// This browser may have the only copy of the rules, so their Undo doesn't run out.
const until_dismissed = 0s

live saved = storage.slot("sound_rules", Text(starter_text), on.outside_change: @kept.load())
var text: Text = @saved.value
live kept = keeper<Text>(() => @text, @saved, until_dismissed, on.put: @text = value)
pub live book = read_rule_book(@text)

// Puts the caret at the start of a line of the rules.
pub action go_to_line(line: Size) {
  restart if running

  before = @text.split_inclusive('\n').first_items(line - 1).map(it => Text(it)).join("")
  Window.place_caret("rules", before)

  // Taking the focus scrolls to the caret, so that has to be in its place first.
  await next_draw()
  Window.focus("rules")
}

pub view RuleEditor() {
  live marks = marks_for(@book.problems, @text)

  <section class="editor" aria-labelledby="rules-title">
    <header>
      <h2 id="rules-title">"The society's rules"</h2>
      <span class="rule-count muted">
        "{@book.rules.size.with_noun("letter group", "letter groups")}"
      </span>
      <div class="row end">
        <OpenButton on.text={@kept.replace_with(value, "The rules were replaced.")}>
          "Open rules"
        </OpenButton>
        <button class="small" on.click={Files.download(File([@text], "sound-rules.txt"))}>
          <Icon name={icons.download}/>"Download rules"
        </button>
        <button
          class="small"
          disabled={@text == starter_text}
          on.click={@kept.replace_with(starter_text, "The starter rules are back.")}
        >
          <Icon name={icons.rotate_ccw}/>"Restore starter rules"
        </button>
      </div>
    </header>
    <div class="field">
      <CodeField id="rules" aria-label="Rule book" value={edit @text} marks={@marks}/>
      <Problems problems={@book.problems}/>
    </div>
    <Guide/>
  </section>
}

fn marks_for(problems: [Problem], written: Str) -> List<Mark> {
  // It's split just once, since a long file that's opened by mistake has a problem on every line.
  lines = written.lines()
  problems.map(problem => Mark { line: problem.line, start: 0, end: lines[problem.line - 1].size })
}

view Problems(problems: [Problem]) {
  <div class="problems" aria-live="polite">
    for i, problem in problems key i {
      <p>
        <button class="link" on.click={go_to_line(problem.line)}>"Line {problem.line}"</button>
        if problem.mistake is :repeated(_, _) { ": " } else { " is left out. " }
        {problem.mistake.advice()}
      </p>
    }
  </div>
}

view Guide() {
  <div class="guide">
    <dl>
      <dt>"PH = F"</dt><dd>"PH is written as F."</dd>
      <dt>"CH = K or SH"</dt><dd>"The name branches, and both readings are followed."</dd>
      <dt>"H = silent"</dt><dd>"Nothing is written."</dd>
      <dt>"WR- = R"</dt><dd>"Only at the start of a name."</dd>
      <dt>"-MB = M"</dt><dd>"Only at the end."</dd>
      <dt>"C, Q = K"</dt><dd>"Several groups read alike."</dd>
      <dt>"# A note"</dt><dd>"This is ignored."</dd>
    </dl>
    <p class="muted">
      "A name is read from the left, and the longest rule that fits applies first. A letter with no "
      "rule stands for itself. Changes apply as you type, and are kept in this browser."
    </p>
  </div>
}
