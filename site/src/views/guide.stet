import widgets/dialog
import widgets/shortcuts

import ../commands

pub view Guide(on.close) {
  <dialog.Dialog class="guide" aria-label="Guide" on.close={on.close()}>
    <header class="row">
      <h2>"Why coils take turns"</h2>
      <button class="end" on.click={on.close()}>"Close"</button>
    </header>
    <p>
      "Each time a door opens, damp air freezes onto the cooling coils and weakens them. To melt "
      "that frost, a coil stops and takes hot gas from the coils that are still at work, which warms "
      "the room for a while. No sensor sees the frost, so the console infers it from how little "
      "each coil cools, and books defrosts into the gaps between trucks."
    </p>
    <Rules/>
    <ThingsToTry/>
    <h3>"Keys"</h3>
    <shortcuts.Sheet commands={commands.commands}/>
    <p>"Tab to a chart, or to a row of the timeline, and the arrow keys move through its times."</p>
  </dialog.Dialog>
}

view Rules() {
  <h3>"Three rules that you can't break"</h3>
  <ol>
    <li>"A defrost starts only when two other coils are cooling for each coil that needs gas."</li>
    <li>"A coil always drains and chills again before its fan restarts."</li>
    <li>"The scheduler takes the most frosted eligible coil, judged from readings alone."</li>
  </ol>
}

view ThingsToTry() {
  <h3>"Things to try"</h3>
  <ul>
    <li>"Call a truck just before a booked defrost, and watch the booking move."</li>
    <li>"Try to defrost three coils at once."</li>
    <li>"Jam a melting coil's gas valve so that it won't close, and see what its fan does."</li>
    <li>
      "Then isolate that coil, order its repair, skip a day, and read what happened in the log."
    </li>
    <li>"Prop door A in muggy weather, skip a day, and look inside the twin."</li>
  </ul>
}
