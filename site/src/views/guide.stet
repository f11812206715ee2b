// What a newcomer needs to know to read the console.

pub view Guide() {
  <section class="panel guide" aria-label="Field guide">
    <h2>"Field guide"</h2>
    <p>
      "Alcohol evaporates from a felt under the warm lid, and spreads down into the cold air over "
      "the plate. Where that air holds four times the vapor that would saturate it, droplets grow "
      "on the ions that a particle leaves behind."
    </p>
    <ul>
      <Specimen name="Alphas" path="M14 19 46 9" thickness={5.0}>" are short and thick."</Specimen>
      <Specimen
        name="Electrons"
        path="M4 22C14 2 20 26 30 14S44 22 46 12 52 4 57 7"
        thickness={1.3}
      >
        " are thin, and wander."
      </Specimen>
      <Specimen name="Muons" path="M2 24 58 4" thickness={1.3}>" are long and straight."</Specimen>
    </ul>
    <p>
      "Every particle here crosses the lamp’s beam, 1 to 3 cm above the plate. The chamber is "
      <b>"sensitive"</b>
      " while the whole beam can hold trails. At any other time it may miss some, so neither that "
      "time nor its trails go into the rate."
    </p>
    <p>
      "The particles are invented, and the controls never change which ones come. They only "
      "decide which ones you see."
    </p>
  </section>
}

view Specimen(name: Str, path: Str, thickness: F64, children: view()) {
  <li>
    <svg viewBox="0 0 60 28" aria-hidden="true"><path d={path} stroke-width={thickness}/></svg>
    <span><b>{name}</b>children()</span>
  </li>
}
