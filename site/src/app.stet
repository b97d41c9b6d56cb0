import widgets/dialog
import ./cloth { Materials }
import ./commands
import ./hoop { Hoop }
import ./legend { Legend }
import ./panel { Panel }
import ./settling
import ./shelf { Shelf }
import ./warnings { Warnings }

view Page() {
  <main
    class="dark"
    on.keydown={commands.hear(event)}
    on.pointerdown={settling.hear_press()}
    on.pointerup={settling.hear_release()}
  >
    <Materials/>
    <Warnings/>
    <header>
      <h1>"The Back of the Dragon"</h1>
      <p>"One gold thread sewed this dragon. Work out where it went behind the cloth."</p>
    </header>
    <div class="table" role="presentation" on.click={settling.hear_click()}><Hoop/></div>
    <div class="side" role="presentation" on.click={settling.hear_click()}>
      <Panel/><Shelf/><Legend/>
    </div>
    <dialog.ConfirmDialog/>
  </main>
}
