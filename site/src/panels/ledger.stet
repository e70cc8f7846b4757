// Tonight's account of the cold air. The last three figures add up to the first, to the liter.
import ../game

pub view Ledger() {
  live formed = game.valley.air.formed
  live pooled = game.valley.air.pooled()
  live mixed = game.valley.air.mixed
  live drained = game.valley.air.drained

  <aside class="panel ledger" aria-label="Cold air tonight">
    <dl>
      <Entry label="Cold air formed" liters={@formed}/>
      <Entry class="pooled" label="In the valley" liters={@pooled}/>
      <Entry class="mixed" label="Mixed away" liters={@mixed}/>
      <Entry class="drained" label="Drained out" liters={@drained}/>
    </dl>
    <div class="shares" aria-hidden="true">
      <span class="pooled" style.flex-grow={@pooled}></span>
      <span class="mixed" style.flex-grow={@mixed}></span>
      <span class="drained" style.flex-grow={@drained}></span>
    </div>
  </aside>
}

view Entry(label: Str, liters: Int, ...div) {
  <div ...><dt>{label}</dt><dd>"{liters.with_commas()} L"</dd></div>
}
