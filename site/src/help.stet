// The rules, which are always in sight, and a dialog that says more.
import widgets/dialog
import widgets/shortcuts
import ./commands

pub view Rules() {
  var is_open = false

  <section class="rules" aria-label="Rules">
    <ul>
      <li>"Every note belongs to " <b>"exactly one ball"</b> "."</li>
      <li>
        "A ball may start anywhere. It bounces "
        <b>"at least three times"</b>
        ", evenly spaced, "
        <b>"until it leaves the grid"</b> "."
      </li>
      <li>"Each smudge hides " <b>"exactly one note"</b> "."</li>
    </ul>
    <button class="link" on.click={@is_open = true}>"How to play"</button>
  </section>
  if @is_open { <Help on.close={@is_open = false}/> }
}

view Help(on.close) {
  <dialog.Dialog aria-label="Help" on.close={on.close()}>
    <header>
      <h2>"How to play"</h2>
      <button on.click={on.close()}>"Close"</button>
    </header>
    <Example/>
    <p>
      <b>"Drag"</b> " from a ball's first note to its second to throw it. Or choose a ball and "
      <b>"tap"</b> " its notes. A tap in a smudge restores the hidden note on that spot, "
      "and a second tap rubs a note out."
    </p>
    <p>
      <b>"Some even rows are false,"</b> " and borrow their notes from several balls. "
      "Look for a note that only one ball could play, and distrust a ball that would strand a note. "
      "There's one solution, and you never have to guess."
    </p>
    <p>
      <b>"Cross out"</b> " a steady ball that you've ruled out. It stays as a faint line, "
      "and can't be thrown until you restore it from the list. "
      "A hint shows why each false ball fails, and lets you cross that out too."
    </p>
    <p>
      <b>"Extra smudge"</b> " hides one more note, to make a puzzle harder with the same balls."
    </p>
    <p>
      <b>"Listen"</b> " to each ball on its own instrument. Uncolored notes are the piano's, "
      "and a thud marks where a smudge begins."
    </p>
    <shortcuts.Sheet commands={commands.general}/>
    <p class="muted">
      "The number keys choose a ball. Tab reaches each note, and Enter colors it. "
      "On the piano, the arrows move from key to key."
    </p>
  </dialog.Dialog>
}

view Example() {
  <svg
    class="example"
    viewBox="0 0 400 130"
    role="img"
    aria-label="A ball goes 3 keys right every beat, through a smudge and off the grid."
  >
    for key in 0..13 { <path class="ruling" d="M{20 + 30 * key} 0v130"/> }
    for beat in 0..4 { <path class="ruling" d="M0 {20 + 30 * beat}h400"/> }
    <rect class="blot" x="215" y="66" width="90" height="28" rx="13"/>
    <g class="color-red">
      <path class="route" d="M50 20 380 130"/>
      for bounce in 0..4 {
        <circle cx={50 + 90 * bounce} cy={20 + 30 * bounce} r="9"/>
      }
    </g>
    <text x="24" y="100">"3 keys right every beat"</text>
    <text x="212" y="44">"One bounce was smudged"</text>
  </svg>
}
