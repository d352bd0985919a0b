// The leaf on which you read who wants their old life back, and who won't hand it over.
import ../paint/figures { Face }
import ../rules/chase { Chase }
import ../story/duties { as_label }
import ../story/reunions { Exchange, Stance, exchanges, other_handovers }
import ../story/words { names }
import ./breach { BreachMark }
import ./cards { Cards }
import ./portrait { Portrait }

pub view Homecoming(chase: Chase) {
  <div class="leaf" tabindex="0">
    <h2 role="status">"{names(chase.seekers)} came home with no gold"</h2>
    <Reunions chase={chase}/>
  </div>
}

pub view Reunions(chase: Chase) {
  live others = other_handovers(chase)

  <BreachMark chase={chase} when={:after_homecoming}/>
  for exchange in exchanges(chase) { <Conversation exchange={exchange}/> }
  if not @others.is_empty() { <Cards cards={@others}/> }
  if chase.reunions.is_empty() {
    <p class="small-news">"No duty was left behind, so there's nothing to settle."</p>
  }
}

table face_for(stance: Stance) -> Face {
  :wants_it_back           => :glum
  :lets_it_go or :holds_on => :glad
  :gives_way               => :plain
}

view Conversation(exchange: Exchange) {
  <article class="reunion" class.quarrel={exchange.is_quarrel}>
    <small>{as_label(exchange.duty)}</small>
    <strong>{exchange.headline}</strong>
    for remark in exchange.remarks key remark.who {
      <div class="remark">
        <Portrait who={remark.who} face={face_for(remark.stance)}/>
        <q><span class="sr-only">"{remark.who.called}: "</span>{remark.words}</q>
      </div>
    }
    <p class="upshot">{exchange.upshot}</p>
  </article>
}
