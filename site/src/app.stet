import widgets/dialog
import ./cloth { Materials }
import ./commands
import ./hoop { Hoop }
import ./legend { Legend }
import ./panel { Panel }
import ./settling
import ./shelf { Shelf }
import ./warnings { Warnings }

// No question is asked in a way that skips the half-second wait.
claim never uses dialog.confirm except [settling.confirm]

view Page() {
  <settling.Main class="dark" on.keydown={commands.hear(event)}>
    <Materials/>
    <Warnings/>
    <header>
      <h1>"The Back of the Dragon"</h1>
      <p>"One gold thread sewed this dragon. Work out where it went behind the cloth."</p>
    </header>
    <settling.Controls>
      <div class="table"><Hoop/></div>
      <div class="side"><Panel/><Shelf/><Legend/></div>
    </settling.Controls>
    <dialog.ConfirmDialog/>
  </settling.Main>
}
