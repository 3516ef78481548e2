// Draws the chain as a row of fractions, and strikes out the units that cancel.
import icons { Icon }
import ../rules/chain { Tile, is_canceled_above, is_canceled_below }
import ../rules/facts { Quantity }
import ../rules/units { Unit }
import ../session

pub view Chain(shows_canceling: Bool) {
  live chain = session.attempt.chain
  live is_editable = session.attempt.stage == :setup

  <ol class="chain" class.editable={@is_editable} aria-label="Your chain" tabindex="-1">
    for at, tile in @chain key at {
      <li>
        if @is_editable {
          <TileControls tile={tile} at={at}>
            <Face chain={@chain} at={at} shows_canceling={shows_canceling}/>
          </TileControls>
        } else {
          <div class="tile" role="img" aria-label={spoken(tile)}>
            <Face chain={@chain} at={at} shows_canceling={true}/>
          </div>
        }
      </li>
    }
    for at, gap in session.gaps key at { <li><Gap tile={gap}/></li> }
    if @chain.is_empty() and session.gaps.is_empty() {
      <li class="muted">"Each fact that you pick lands here as a tile."</li>
    }
  </ol>
}

view TileControls(tile: Tile, at: Size, children: view()) {
  <div class="tile" class.at-fault={session.last_feedback?.fact == tile.fact}>
    <button
      type="button"
      class="plain flip"
      aria-label="Flip {spoken(tile)}"
      on.click={session.flip_tile(at)}
    >
      children()
      <small><Icon name={icons.arrow_up_down}/>"Flip"</small>
    </button>
    <button
      type="button"
      class="plain remove"
      aria-label="Remove {spoken(tile)}"
      on.click={session.remove_tile(at)}
    >
      <Icon name={icons.x}/>
    </button>
  </div>
}

view Face(chain: List<Tile>, at: Size, shows_canceling: Bool) {
  tile = chain.get(at) else return
  above = tile.top().units.filter(unit => shows_canceling and is_canceled_above(unit, chain, at))
  below = tile.bottom().units.filter(unit => shows_canceling and is_canceled_below(unit, chain, at))

  // A new key draws the face afresh, which plays its turning animation.
  <span class="face" key={tile.is_flipped}>
    <Term quantity={tile.top()} canceled={above}/>
    <Term quantity={tile.bottom()} canceled={below}/>
  </span>
}

view Gap(tile: Tile) {
  <span class="gap face">
    <Term quantity={tile.top()} is_unknown={true}/>
    <Term quantity={tile.bottom()} is_unknown={not tile.bottom().units.is_empty()}/>
  </span>
}

view Term(quantity: Quantity, canceled: List<Unit> = [], is_unknown: Bool = false) {
  <span class="term">
    if is_unknown { "?" } else { {quantity.value().written()} }
    for at, unit in quantity.units key at {
      if at == 0 { " " } else { "·" }
      <span class="unit" class.canceled={canceled.has(unit)} data-family={unit.family}>
        {quantity.name_of(unit)}
      </span>
    }
  </span>
}

fn spoken(tile: Tile) -> Text { "{tile.top().written()} over {tile.bottom().written()}" }
