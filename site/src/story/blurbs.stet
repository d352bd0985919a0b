// The words that go with each tale.
import ../rules/tales { Tale }

pub table on_winning(tale: Tale) -> Str {
  :ballystill     => "Ballystill is unstuck"
  :bread_and_iron => "There's bread, and there's iron"
  :fair           => "Ready for the fair"
  :bad_knee       => "Unstuck, and the knee is rested"
  :wedding        => "The wedding goes ahead"
  :topsy_turvy    => "Right way up at last"
}

pub table ending(tale: Tale) -> Str {
  :ballystill     => "Nobody ever found the gold, and nobody can remember what they wanted it for."
  :bread_and_iron => "The loaves are light and the gates are heavy, where it used to be the other way about. Nobody missed a breakfast."
  :fair           => "The judges arrive to find everyone good at something. They give Ballystill the cup, and ask if it's the same village."
  :bad_knee       => "Fergal never stirred from the parish. He teaches with his leg up on a stool, and the children use it for measuring."
  :wedding        => "The cake has five storeys, and the porter holds out until Tuesday. The couple are thought to have been there too."
  :topsy_turvy    => "The inspector finds everything in order, and is too disappointed to stay for tea. The hat is put away on a high shelf."
}
