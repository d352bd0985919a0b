// The words that go with each villager.
import ../rules/cast { Villager }

pub table on_finding_talent(who: Villager) -> Str {
  :gran   => "She gives an order, and forty sheep obey it at once. She has waited eighty years for this."
  :tadhg  => "One note, as loud as he likes, and the whole parish has to listen. He weeps for joy."
  :tom    => "It's four in the morning, the dough is rising, and nobody wants his opinion on anything."
  :quill  => "He tucks it under his chin, shuts his eyes, and thirty years of long division fall away."
  :bridie => "At last, something that's improved by being hit. Her first gate is a marvel."
  :declan => "He stands between two feuding cousins and says, “Now.” It turns out that's all it takes."
  :mossie => "He stays in one spot, and everybody's business comes to him. Why did nobody say?"
  :fergal => "He folds himself onto a tiny chair and explains fractions so softly that they all lean in."
  :nuala  => "She says “No” for the first time in nine years. By teatime the house runs like a clock."
  :oona   => "Eleven miles before breakfast, and a person to talk to at every gate. She isn't even tired."
}

pub table on_the_road(who: Villager) -> Str {
  :gran   => "Out on the hills, Gran has told the rainbow to stand still. It very nearly did."
  :tadhg  => "Out on the hills, Tadhg is singing to keep spirits up. The curlews have moved away."
  :tom    => "Out on the hills, Tom has met two rams fighting, and walked straight past."
  :quill  => "Out on the hills, Quill has proved that the rainbow can't be reached, and is hurrying on."
  :bridie => "Out on the hills, Bridie met a locked gate. It isn't a gate any more."
  :declan => "Out on the hills, Declan has asked a bull to leave, and it has left."
  :mossie => "Out on the hills, Mossie has found a hermit, and knows all about him now."
  :fergal => "Out on the hills, Fergal has stopped to carry a snail across the road."
  :nuala  => "Out on the hills, Nuala has eaten a whole meal sitting down."
  :oona   => "Out on the hills, Oona keeps running ahead to say hello to things."
}
