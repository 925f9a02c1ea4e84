// The verdict beside the lid's button. rules/verdict.stet decides what it says.
import ../keeper
import ../rules/verdict { verdict_on }

pub view Verdict() {
  live verdict = verdict_on(keeper.jar)

  <p class="verdict" class.troubled={not @verdict.is_all_clear} role="status">
    if @verdict.lack is some(lack) { <span class="lack">"{lack}. "</span> }
    if @verdict.heading is some(heading) { <strong>"{heading}. "</strong> }
    {@verdict.advice}
  </p>
}
