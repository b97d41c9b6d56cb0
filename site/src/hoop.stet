// The wooden hoop that holds the cloth.
import ./dragons { Dragon }
import ./front { Front }

pub view Hoop(dragon: Dragon) {
  <div class="hoop">
    <div class="face face-front">
      <div class="cloth"><Front dragon={dragon}/></div>
    </div>
  </div>
}
