// The key to the plan. It lists only what's drawn.
import ../desk
import ../rules/source { Source }
import ../wording

pub view Legend() {
  <div class="legend">
    for source in Source.all {
      <span class={source.name}><span class="swatch"></span>{source.title}</span>
    }
    for source in Source.all {
      if desk.differences?.strips.any(strip => strip.owner == source) == true {
        <span class={source.name}><span class="patch"></span>"Only in the {source.name}"</span>
      }
    }
    if desk.overlay?.held is some(held) and not held.pairs.is_empty() {
      <span><span class="diamond"></span>"Held: {wording.held(held)}"</span>
    }
    if desk.ground is not none {
      <span><span class="patch hatched"></span>"Where a building can go"</span>
    }
    if desk.footprint is not none {
      <span>
        <span class="patch walls"></span>
        "Building"
        <span class="screen-only">" (drag to move)"</span>
      </span>
    }
  </div>
}
