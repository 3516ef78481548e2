// The second stage, in which she multiplies out the chain that she built.
import ../rules/attempt { Attempt }
import ../rules/chain { Tile, product_of }
import ../rules/problem { Problem }
import ../rules/support { Help }
import ../rules/worked { decade_of, factors_of }
import ../session
import ./step { Step }

pub view ArithmeticStep(attempt: Attempt) {
  var typed = ""
  live help = attempt.effort(:arithmetic).help
  live unit = attempt.problem.topic.goal.written()

  <Step
    stage={:arithmetic}
    title="Do the arithmetic"
    check_label="Check the result"
    on.check={session.check_arithmetic(@typed)}
  >
    if attempt.has_passed(:arithmetic) {
      <p class="entry">"= {attempt.problem.exact().written()} {attempt.problem.answer_unit()}"</p>
    } else {
      <Prompt problem={attempt.problem} help={@help}/>
      <div class="entry">
        if @help is :mostly_worked | :partly_worked {
          <Working chain={attempt.chain} shows_products={@help == :mostly_worked}/>
        }
        <span class="result">
          "="
          <input
            aria-label="Unrounded result"
            inputmode="decimal"
            autocomplete="off"
            maxlength="30"
            autofocus
            value={edit @typed}
          />
          {@unit}
        </span>
      </div>
    }
  </Step>
}

view Prompt(problem: Problem, help: Help) {
  (low, high) = decade_of(problem.exact())
  places = Int(problem.topic.places) + 1

  <p class="prompt">
    if help != :alone {
      "Multiply across, then divide the top by the bottom. "
      <b>"Expect at least {low.written()}, and under {high.written()}. "</b>
    }
    "Don't round yet: if the digits run on, keep {places.with_noun("decimal place", "decimal places")} or more."
  </p>
}

view Working(chain: List<Tile>, shows_products: Bool) {
  tops = chain.map(tile => tile.top())
  bottoms = chain.map(tile => tile.bottom())

  <Quotient top={factors_of(tops)} bottom={factors_of(bottoms)}/>
  if shows_products {
    "="
    <Quotient top={product_of(tops).written()} bottom={product_of(bottoms).written()}/>
  }
}

view Quotient(top: Str, bottom: Str) {
  <span class="quotient" role="img" aria-label="{top} over {bottom}">
    <span>{top}</span><span>{bottom}</span>
  </span>
}
