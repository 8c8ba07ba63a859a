// A terms file has any number of sets of terms. Each is a `terms` line, followed by its steps.

import ./bank { Shift }
import ./input/lines { each_line }
import ./input/mistakes { BadLine, Mistake }
import ./input/repeats { note_once }
import ./old_routine { OldCode }
import ./periods { Closing }
import ./steps { Step }
import ./terms { Split, Terms, Wait }

// Terms that are still being read, and the line on which they began.
type Draft {
  line: Int,
  name: Text,
  suppliers: List<Text> = [],
  closings: List<Closing> = [],
  shift: Shift? = none,
  split: Split? = none,
  wait: Wait? = none,
  old_code: OldCode? = none,
}

// No two sets of terms have the same name, and no supplier is under two of them.
pub fn parse(text: Str) -> List<Terms> {
  var drafts = List<Draft>(), terms_lines = Map<Text, Int>(), supplier_lines = Map<Text, Int>()
  each_line(text, (line, words) => {
    step = Step.parse(words)
    if step is :supplier(name) { note_once(edit supplier_lines, name, line) }
    if step is :begin(name) {
      note_once(edit terms_lines, name, line)
      drafts.push(Draft { line, name })
    } else {
      if drafts.is_empty() {
        fail Mistake { message: "expected \"terms NAME\" before any step" }
      }

      drafts[drafts.size - 1].add(step)
    }
  })

  drafts.map(draft => draft.finish())
}

fn Draft.add(edit self, step: Step) {
  match step {
    :begin(_) => panic("a terms line begins a new draft")
    :supplier(name) => @suppliers.push(name)
    :close(closing) => {
      if @closings.any(other => other.day == closing.day) { fail repeated("a closing on that day") }
      @closings.push(closing)
    }
    :on_holiday(shift) => {
      if @shift is not none { fail repeated("a step for holidays") }
      @shift = shift
    }
    :split(split) => {
      if @split is not none { fail repeated("a step for large totals") }
      @split = split
    }
    :wait(wait) => {
      if @wait is not none { fail repeated("a step for small totals") }
      @wait = wait
    }
    :old_code(code) => {
      if @old_code is not none { fail repeated("an old code") }
      @old_code = code
    }
  }
}

fn repeated(what: Str) -> Mistake { Mistake { message: "these terms already have {what}" } }

fn Draft.finish(self) -> Terms {
  if @closings.is_empty() {
    fail BadLine { line: @line, message: "these terms never close" }
  }

  shift = @shift else fail BadLine {
    line: @line,
    message: `these terms need "on a bank holiday, pay earlier", "later" or "later within the month"`,
  }

  Terms {
    name: @name,
    suppliers: @suppliers,
    closings: @closings.sorted_by(closing => closing.day),
    shift,
    split: @split,
    wait: @wait,
    old_code: @old_code,
  }
}

pub fn print(all_terms: [Terms]) -> Text { all_terms.map(print_terms).join("\n") }

fn print_terms(terms: Terms) -> Text {
  var steps = terms.closings.map(closing => Step.close(closing))
  steps.push(:on_holiday(terms.shift))
  if terms.split is some(split) { steps.push(:split(split)) }
  if terms.wait is some(wait) { steps.push(:wait(wait)) }
  if terms.old_code is some(code) { steps.push(:old_code(code)) }
  for name in terms.suppliers { steps.push(:supplier(name)) }

  "{Step.begin(terms.name)}\n" + steps.map(step => "  {step}\n").join("")
}
