// The scores that one candidate might be told. Each bar is a possible score, as tall as it's
// likely.
import ../rules/luck { chances, known, standard_error }

pub view LuckChart(questions: Size) {
  if questions == 0 { <span class="luck muted">"No questions, so no score"</span> }

  error = standard_error(questions) else return
  bars = chances(questions)
  tallest = bars.max() else 1.0
  width = min(7.0, 120.0 / F64(questions))

  <span class="luck">
    <svg viewBox="-8 0 176 44" aria-hidden="true">
      <path
        class="band"
        d="M{(known * 100.0 - error) * 1.6} 0V33H{min(known * 100.0 + error, 100.0) * 1.6}V0Z"
      />
      for right, chance in bars key right {
        height = 30.0 * chance / tallest
        <rect
          class="bar"
          x={160.0 * F64(right) / F64(questions) - width / 2.0}
          y={33.0 - height}
          width={width}
          height={height}
        />
      }
      <path class="axis" d="M-4 33.5H164"/>
      <text x="0" y="43">"0"</text>
      <text x={known * 160.0} y="43">"70"</text>
      <text x="160" y="43">"100"</text>
    </svg>
    <span class="error">"±{error.to_fixed(0)} points"</span>
  </span>
}

pub view LuckNote() {
  <p class="note">
    "The bars are the scores out of 100 that a candidate who knows 70% might be told, in the version with the fewest questions. The ± is one standard error, from luck in what's asked."
  </p>
}
