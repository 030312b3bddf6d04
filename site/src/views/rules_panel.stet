// Where the game maker says which terrains may touch.
import icons { Icon }
import ../rules/touching { Pair, Rules, all_pairs }
import ../state/editor
import ../state/painting
import ./tiles { Swatch }

pub view RulesPanel() {
  live forbidden = painting.layout.forbidden_contacts.size

  <h2>"Which terrains may touch?"</h2>
  <p class="muted">
    "Where two may not, the page lays a strip between them. Your paint stays underneath, and a locked cell is never covered."
  </p>
  <ul>
    for i, pair in all_pairs key i { <PairRow pair={pair} rules={editor.current.rules}/> }
  </ul>
  if @forbidden > 0 {
    <p class="alert warning" role="status">
      "{@forbidden} cells, outlined in orange, still touch a terrain that they may not. Unlock or repaint them, or allow another pair."
    </p>
  }
}

view PairRow(pair: Pair, rules: Rules) {
  <li>
    <label>
      <input
        type="checkbox"
        role="switch"
        checked={rules.may_touch(pair.low, pair.high)}
        on.change={editor.change(it => it.rules.set(pair, checked))}
      />
      "{pair.low.label} and {pair.high.name}"
    </label>
    <div class="route">
      <Swatch ground={pair.low}/>
      if rules.between(pair.low, pair.high) is some(strips) {
        for strip in strips { <span class="strip"><Swatch ground={strip}/></span> }
      } else {
        <Icon name={icons.x}/>
      }
      <Swatch ground={pair.high}/>
    </div>
    <small class="muted">{outcome(pair, rules)}</small>
  </li>
}

fn outcome(pair: Pair, rules: Rules) -> Text {
  strips = rules.between(pair.low, pair.high) else return "No strip can join them."
  if strips.is_empty() { return "They may touch." }
  cut = if rules.gives_way(pair.high, pair.low) { pair.high } else { pair.low }
  "A strip of {strips.map(it => it.name).join(" and ")} is cut from the {cut.name}."
}
