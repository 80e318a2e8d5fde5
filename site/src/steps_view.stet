// Dots and dashes, drawn as shapes so that they look the same in any font.
import ./morse { Step }

pub view Steps(steps: [Step]) {
  <span class="steps" role="img" aria-label={steps.map(step => "{step.name}").join(" ")}>
    for at, step in steps key at { <i class="{step.name}"></i> }
  </span>
}
