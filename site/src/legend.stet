// The rules, each beside the mark that it's about.
import widgets/shortcuts
import ./commands
import ./settling

pub view Legend() {
  var shows_keys = false

  <section class="legend" aria-label="How to play">
    <ul>
      <Rule text="A front stitch ends at a bead. Sew it to a ring, where another one starts.">
        <circle class="bead" cx="7" cy="14" r="4.5"/>
        <path class="thread" d="M12 14h9"/>
        <circle class="ring" cx="28" cy="14" r="6.5"/>
      </Rule>
      <Rule text="Length is steps across plus steps up or down, and can't exceed the reach. A number gives it exactly.">
        <circle class="bead" cx="19" cy="14" r="9"/>
        <text x="19" y="14">"3"</text>
      </Rule>
      <Rule text="A square counts the hidden threads that cut through it. Edges and corners don't count.">
        <rect x="9" y="4" width="20" height="20"/>
        <text x="19" y="14">"1"</text>
      </Rule>
      <Rule text="The dashes are the front. Both sides must make one single loop, through every stitch.">
        <path class="dashes" d="M8 21L14 6M30 7L25 22"/>
        <path class="thread" d="M14 6L30 7M25 22L8 21"/>
      </Rule>
      <Rule text="Chalk crosses out a stitch that you've ruled out, and going over it again rubs it out. The bead gets a mark toward that ring.">
        <circle class="bead" cx="7" cy="14" r="4.5"/>
        <circle class="chalk-mark" cx="14" cy="14" r="3.5"/>
        <path class="chalk-mark" d="M12.5 12.5l3 3m0 -3l-3 3"/>
        <circle class="ring" cx="28" cy="14" r="6.5"/>
        <path class="cross" d="M22 8l12 12m0 -12l-12 12"/>
      </Rule>
      <Rule text="When your cross leaves a bead only one open ring, that stitch is sewn for you, unless it would close a loop early.">
        <circle class="bead" cx="7" cy="14" r="4.5"/>
        <path class="thread" d="M11.5 15.5L25 20"/>
        <circle class="ring" cx="29" cy="21" r="4"/>
        <path class="cross" d="M25 3l8 8m0 -8l-8 8"/>
      </Rule>
    </ul>
    <button class="link" on.click={@shows_keys = true}>"Play with the keyboard"</button>
  </section>
  if @shows_keys { <Keys on.close={@shows_keys = false}/> }
}

view Rule(text: Str, children: view()) {
  <li>
    <svg viewBox="0 0 38 28" aria-hidden="true">children()</svg>
    <span>{text}</span>
  </li>
}

view Keys(on.close) {
  <settling.Dialog label="Keys" on.close={on.close()}>
    <h2>"Keys"</h2>
    <p>
      "On the back, the arrows move from hole to hole. Enter picks up a bead, and then sews it to "
      "a ring. Delete unpicks the stitch that leaves a hole."
    </p>
    <p>
      "With the chalk in hand, Enter crosses the stitch out instead, or rubs its cross out. A cross "
      "that leaves its bead one open ring sews that stitch. Chalk never unpicks."
    </p>
    <shortcuts.Sheet commands={commands.all}/>
    <footer><button on.click={on.close()}>"Close"</button></footer>
  </settling.Dialog>
}
