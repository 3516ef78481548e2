// Shows what an answer looks like at the bedside, to build a feel for the size of a sensible dose.
import ../rules/facts { Fact }
import ../rules/fraction { Fraction }
import ../rules/problem { Problem }

pub view DosePicture(problem: Problem) {
  amount = problem.rounded()

  // A mass is drawn as the liquid that held it, so the picture has to say that it isn't the answer.
  given: read Fact? = problem.facts.first_where(fact => fact.role == :given)
  subject = if given is some(fact) { "{fact.written()} given" } else { problem.answer() }

  <svg
    viewBox="0 0 340 90"
    role="img"
    aria-label="A drawing of {subject}"
    style.--hue={problem.medicine.hue}
  >
    match problem.topic.goal {
      :tablets => <Tablets halves={amount.count_of_steps(1) / 5}/>
      :volume => <Syringe ml={amount}/>
      :pump_rate => <Pump rate={amount}/>
      :drip_rate => <DripChamber drops_a_minute={amount.count_of_steps(0)}/>
      :mass => if given is some(fact) {
        <Syringe ml={fact.top.value()}/>
        <text class="caption" x="20" y="13">{subject}</text>
      }
    }
  </svg>
}

view Tablets(halves: Int) {
  left = 340 - 68 * halves.ceil_div(2)

  for half in 0..halves {
    <path
      class="liquid outlined half"
      d="M{left + 30 + 68 * (half / 2)} 17a28 28 0 0 {half % 2} 0 56z"
    />
  }
}

// Each syringe's capacity in mL, and how many numbered parts its scale has.
const syringes = [(1, 5), (3, 3), (5, 5), (10, 5), (20, 4)]
const scale_length = 240

view Syringe(ml: Fraction) {
  hundredths = ml.count_of_steps(2)
  (capacity, parts) = syringes.first_where(((size, _)) => hundredths <= size * 100) else return
  filled = F64(scale_length * hundredths) / F64(capacity * 100)

  <g transform="translate(20 26)">
    <rect class="liquid" width={filled} height="34"/>
    <g transform="translate({filled} 0)">
      <path class="plastic outlined" d="M8 12H{296.0 - filled}v-14h6v38h-6v-14H8z"/>
      <rect class="stopper" width="9" height="34"/>
    </g>
    <path class="outlined" d="M0 0h258v-8h5v50h-5v-8H0l-6-12h-12v-10h12z"/>
    for tick in 0..=parts * 10 {
      x = F64(scale_length * tick) / F64(parts * 10)
      <line x1={x} x2={x} y1="34" y2={if tick % 5 == 0 { 20 } else { 27 }}/>
      if tick % 10 == 0 {
        <text class="scale" x={x} y="57">{Fraction(capacity * tick, parts * 10).written()}</text>
      }
    }
    <text x="253" y="57">"mL"</text>
  </g>
}

view Pump(rate: Fraction) {
  <rect class="plastic outlined" x="110" y="4" width="226" height="82" rx="12"/>
  <rect class="screen" x="122" y="15" width="160" height="60" rx="6"/>
  <text class="reading" x="272" y="51">{rate.written()}</text>
  <text class="reading-unit" x="272" y="68">"mL/hr"</text>
  <path class="liquid outlined" d="M297 39h24l-12-17zM297 51h24l-12 17z"/>
}

view DripChamber(drops_a_minute: Int) {
  seconds = 60.0 / F64(drops_a_minute)

  <text class="pace" x="272" y="50">
    "A drop about every {Fraction(60, drops_a_minute).rounded(1).written()} s"
  </text>
  <path class="drop" style.animation-duration="{seconds}s" d="M310 15q-9 13 0 13t0-13z"/>
  <path class="liquid" d="M292 58h36v8q0 12-15 12v12h-6v-12q-15 0-15-12z"/>
  <path class="outlined" d="M307 0v14h6V0M307 7h-15v59q0 12 15 12v12M313 7h15v59q0 12-15 12v12"/>
}
