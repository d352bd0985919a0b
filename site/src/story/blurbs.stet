// The words that go with each tale.
import ../rules/tales { Tale, terms_of, wish_of }
import ../rules/telling { Telling }
import ./promises
import ./words { names }

pub fn wish(tale: Tale) -> Text {
  match wish_of(tale) {
    :everyone => "everyone in their right place"
    :just(people) => "{names(people)} in their right places"
  }
}

// Gives a heading, and the words that follow it.
pub fn terms(tale: Tale) -> (Text, Text) {
  match (terms_of(tale).promise, terms_of(tale).days) {
    (some(promise), _) => ("Promise", promises.as_made(promise))
    (none, some(days)) => ("Terms", "{days} days")
    (none, none) => ("Terms", "none")
  }
}

pub fn progress(telling: Telling, was_won: Bool) -> Text {
  if telling.chases.is_empty() {
    return if was_won { "Back at the beginning" } else { "Unplayed" }
  }

  rainbows = telling.chases.size.with_noun("rainbow", "rainbows")
  match telling.fate() {
    :won => "Won with {rainbows}"
    :broke_promise(_) => "Lost, by a broken promise"
    :out_of_days => "Lost, for want of days"
    :unfinished => {
      wished_for = wish_of(telling.tale).people()
      placed = wished_for.count(who => telling.village().rota.is_in_place(who))
      "{placed} of {wished_for.size} in place, after {rainbows}"
    }
  }
}

pub table opening(tale: Tale) -> Str {
  :ballystill     => "You're a leprechaun, and you're fond of Ballystill, where everyone is stuck in the wrong life."
  :bread_and_iron => "Bridie's loaves could shoe a horse, and Tom lies awake smelling other people's ovens. Sort out the pair of them, but the village must have its bread."
  :fair           => "The county fair comes to Ballystill in eight days, and there are to be judges. As things stand, the only hope of a prize is for the heaviest scone."
  :bad_knee       => "Fergal has dropped an anvil on his knee, and apologized to it. He'd still run after gold if he saw any, so you've promised his mother that he won't."
  :wedding        => "A Malone is getting married, and everyone has swapped jobs to help. Put them right, but there'll be no wedding without cake and porter."
  :topsy_turvy    => "The duties were drawn from a hat one night, and nobody will admit that it was a joke. The county inspector is due in a fortnight."
}

pub table on_winning(tale: Tale) -> Str {
  :ballystill     => "Ballystill is unstuck"
  :bread_and_iron => "There's bread, and there's iron"
  :fair           => "Ready for the fair"
  :bad_knee       => "Unstuck, and the knee is rested"
  :wedding        => "The wedding goes ahead"
  :topsy_turvy    => "Right way up at last"
}

pub table ending(tale: Tale) -> Str {
  :ballystill     => "Nobody ever found the gold, and nobody can remember what they wanted it for."
  :bread_and_iron => "The loaves are light and the gates are heavy, where it used to be the other way about. Nobody missed a breakfast."
  :fair           => "The judges arrive to find everyone good at something. They give Ballystill the cup, and ask if it's the same village."
  :bad_knee       => "Fergal never stirred from the parish. He teaches with his leg up on a stool, and the children use it for measuring."
  :wedding        => "The cake has five storeys, and the porter holds out until Tuesday. The couple are thought to have been there too."
  :topsy_turvy    => "The inspector finds everything in order, and is too disappointed to stay for tea. The hat is put away on a high shelf."
}
