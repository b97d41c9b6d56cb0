import widgets/dialog
import ./cloth { Materials }
import ./commands
import ./hoop { Hoop }
import ./legend { Legend }
import ./panel { Panel }
import ./shelf { Shelf }
import ./warnings { Warnings }

view Page() {
  <main class="dark" on.keydown={commands.hear(event)}>
    <Materials/>
    <Warnings/>
    <header>
      <h1>"The Back of the Dragon"</h1>
      <p>"One gold thread sewed this dragon. Work out where it went behind the cloth."</p>
    </header>
    <div class="table"><Hoop/></div>
    <div class="side"><Panel/><Shelf/><Legend/></div>
    <dialog.ConfirmDialog/>
  </main>
}
