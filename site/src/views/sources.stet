// The order, the label and the conversion card. Each fact on them is a button that makes a tile.
import ../rules/facts { Fact, Source }
import ../rules/problem { Problem, Topic }
import ../rules/units { Unit }
import ../session

pub view Sources(problem: Problem) {
  <div class="sources">
    <section class="sheet order" aria-label="Order">
      <h2 class="eyebrow">
        if problem.topic == :amount_given { "Record" } else { "Order" }
      </h2>
      <p><strong>{problem.medicine.title}</strong>", {route(problem.topic)}"</p>
      <Facts problem={problem} source={:order}/>
    </section>
    <Label problem={problem}/>
    <section class="conversions" aria-label="Conversion card">
      <h2 class="eyebrow">"Conversion card"</h2>
      <Facts problem={problem} source={:card}/>
    </section>
  </div>
}

view Label(problem: Problem) {
  <section class="sheet label" aria-label="Label" style.--hue={problem.medicine.hue}>
    <header>
      <div>
        <h2>{problem.medicine.title}</h2>
        <p>{form(problem.topic)}</p>
      </div>
      <svg viewBox="0 0 48 64" aria-hidden="true">
        <path class="outline" d={outline(problem.topic.container)}/>
        <path d="M24 29v12M18 35h12"/>
      </svg>
    </header>
    <Facts problem={problem} source={:label}/>
    <footer><span class="barcode"></span>"Invented for practice. Not a real medicine."</footer>
  </section>
}

view Facts(problem: Problem, source: Source) {
  <div class="facts">
    for at, fact in problem.facts key at {
      if fact.role.source == source { <FactButton fact={fact}/> }
    }
  </div>
}

view FactButton(fact: Fact) {
  live is_guided = session.attempt.effort(:setup).help == :mostly_worked

  <button
    class="plain fact"
    class.used={session.attempt.chain.any(tile => tile.fact == fact)}
    class.suggested={@is_guided and session.gaps.any(tile => tile.fact == fact)}
    aria-label="{fact.role.caption}: {fact.written()}"
    disabled={session.attempt.stage != :setup}
    on.click={session.add_tile(fact)}
  >
    if fact.role.source != :card { <small>{fact.role.caption}</small> }
    <span>{fact.written()}</span>
  </button>
}

table route(topic: Topic) -> Str {
  :tablets or :liquid or :by_weight => "by mouth"
  :injection or :amount_given       => "by injection"
  :pump or :dose_rate               => "IV, on a pump"
  :drip                             => "IV, by gravity"
}

table form(topic: Topic) -> Str {
  :tablets                     => "Scored tablets"
  :liquid or :by_weight        => "Oral solution"
  :injection or :amount_given  => "Solution for injection"
  :pump or :drip or :dose_rate => "Solution for infusion"
}

table outline(container: Unit) -> Literal {
  :bag  => "M15 5h18q7 0 7 7v33q0 7-12 9v7h-8v-7q-12-2-12-9v-33q0-7 7-7zM21 11h6M8 21h32"
  :vial => "M15 7h18v6h-4v4q8 2 8 8v29q0 4-4 4h-18q-4 0-4-4v-29q0-6 8-8v-4h-4zM19 13h10M11 48h26"
  else  => "M13 4h22v9h-22zM15 13q-8 3-8 10v33q0 4 4 4h26q4 0 4-4v-33q0-7-8-10M7 23h34M7 48h34"
}
