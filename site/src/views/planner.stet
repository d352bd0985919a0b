// The page of the notebook on which a rainbow is planned.
import ../game
import ../story/duties { emblem }
import ../story/news { Handover, handovers }
import ../story/words { names }
import ./portrait { Portrait }

pub view Planner() {
  live first_morning = game.village.after_setting_out(game.watchers).rota
  live forecast = handovers(game.village.rota, @first_morning)

  <div class="leaf">
    <h2 role="status">
      if game.watchers.is_empty() {
        "Nobody can see it from here"
      } else {
        "{names(game.watchers)} can see it"
      }
    </h2>
    if game.watchers.is_empty() {
      <p class="aside">
        "Tow it until its light falls at someone's feet. Houses and trees get in the way."
      </p>
    } else if @forecast.is_empty() {
      <p class="aside">"No duty would be left empty, so nobody would step in."</p>
    } else {
      <p class="aside">"On the first morning, this is who would step in."</p>
      <ul class="entries">
        for handover in @forecast { <Forecast handover={handover}/> }
      </ul>
    }
  </div>
}

view Forecast(handover: Handover) {
  duty = handover.duty

  <li class.alarming={handover.to is none}>
    if handover.to is some(who) { <Portrait who={who}/> } else { <span class="portrait">"?"</span> }
    <div>
      <small>
        "{emblem(duty)} {duty.title}" if handover.from is some(who) { ", left by {who.called}" }
      </small>
      if handover.to is some(who) {
        <strong>"{who.called} ({game.village.rota.feeling(who, duty).words})"</strong>
      } else {
        <strong>"Neglected"</strong>
      }
      if handover.reason() is some(reason) { <p>{reason}</p> }
    </div>
  </li>
}
