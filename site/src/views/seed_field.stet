import icons { Icon }
import ../state/editor

pub view SeedField() {
  <div class="input">
    <input
      aria-label="Seed"
      inputmode="numeric"
      size="6"
      value={editor.current.seed}
      on.change={set_seed(value)}
    />
    <button
      class="ghost icon small"
      aria-label="Pick another seed"
      data-tip="Pick another seed"
      on.click={set_seed(u32(Random.below(100_000)))}
    >
      <Icon name={icons.dices}/>
    </button>
  </div>
  <small class="muted">"It places the flowers, waves and stones."</small>
}

fn set_seed(seed: u32) { editor.change(it => it.seed = seed) }
