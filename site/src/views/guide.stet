// What a newcomer needs to know to read the console.
import ../model/mishaps { MishapKind }
import ../session

table signs(kind: MishapKind) -> Str {
  :heater => "If it cuts out, the lid sinks to 10 °C from any warmer setting. The trails last a few minutes more."
  :ice    => "If it slips, the plate warms to −10 °C however full the tray is. The trails soon fade."
  :tube   => "If it blocks, the bottle stops going down though the supply is on, and the felt slowly dries."
  :lead   => "If it comes off, stray ions climb to 100% at any voltage, and rich vapor fogs in seconds."
}

pub view Guide() {
  <section class="panel guide" aria-label="Field guide">
    <h2>"Field guide"</h2>
    <p>
      "Alcohol evaporates from a felt under the warm lid, and spreads down into the cold air over "
      "the plate. Where that air holds four times the vapor that would saturate it, droplets grow "
      "on the ions that a particle leaves behind."
    </p>
    <ul>
      <Specimen name="Alphas" path="M14 19 46 9" thickness={5.0}>" are short and thick."</Specimen>
      <Specimen
        name="Electrons"
        path="M4 22C14 2 20 26 30 14S44 22 46 12 52 4 57 7"
        thickness={1.3}
      >
        " are thin, and wander."
      </Specimen>
      <Specimen name="Muons" path="M2 24 58 4" thickness={1.3}>" are long and straight."</Specimen>
    </ul>
    <p>
      "Every particle here crosses the lamp’s beam, 1 to 3 cm above the plate. The chamber is "
      <b>"sensitive"</b>
      " while the whole beam can hold trails. At any other time it may miss some, so neither that "
      "time nor its trails go into the rate."
    </p>
    <p>
      "The particles are invented, and the controls never change which ones come. They only "
      "decide which ones you see."
    </p>
    if session.afternoon.is_drill() { <Mishaps/> }
  </section>
}

view Mishaps() {
  <h3>"How mishaps show themselves"</h3>
  <ul class="signs">
    for kind in MishapKind.all {
      <li><span><b>"The {kind.name}."</b>" {signs(kind)}"</span></li>
    }
  </ul>
  <p>
    "Compare each gauge with its slider, and check the part that you suspect. A mishap that you "
    "find earns 20, less 1 for each whole minute that it stood, but at least 5. Each wrong check "
    "and each question costs 5."
  </p>
}

view Specimen(name: Str, path: Str, thickness: F64, children: view()) {
  <li>
    <svg viewBox="0 0 60 28" aria-hidden="true"><path d={path} stroke-width={thickness}/></svg>
    <span><b>{name}</b>children()</span>
  </li>
}
