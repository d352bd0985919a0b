// The words that go with each villager.
import ../rules/cast { Villager }

pub table on_finding_talent(who: Villager) -> Str {
  :gran   => "She gives an order, and forty sheep obey it at once. She has waited eighty years for this."
  :tadhg  => "One note, as loud as he likes, and the whole parish has to listen. He weeps for joy."
  :tom    => "It's four in the morning, the dough is rising, and nobody wants his opinion on anything."
  :quill  => "He tucks it under his chin, shuts his eyes, and thirty years of long division fall away."
  :bridie => "At last, something that's improved by being hit. Her first gate is a marvel."
  :declan => "He stands between two feuding cousins and says, “Now.” It turns out that's all it takes."
  :mossie => "He stays in one spot, and everybody's business comes to him. Why did nobody say?"
  :fergal => "He folds himself onto a tiny chair and explains fractions so softly that they all lean in."
  :nuala  => "She says “No” for the first time in nine years. By teatime the house runs like a clock."
  :oona   => "Eleven miles before breakfast, and a person to talk to at every gate. She isn't even tired."
}

pub table on_the_road(who: Villager) -> Str {
  :gran   => "Out on the hills, Gran has told the rainbow to stand still. It very nearly did."
  :tadhg  => "Out on the hills, Tadhg is singing to keep spirits up. The curlews have moved away."
  :tom    => "Out on the hills, Tom has met two rams fighting, and walked straight past."
  :quill  => "Out on the hills, Quill has proved that the rainbow can't be reached, and is hurrying on."
  :bridie => "Out on the hills, Bridie met a locked gate. It isn't a gate any more."
  :declan => "Out on the hills, Declan has asked a bull to leave, and it has left."
  :mossie => "Out on the hills, Mossie has found a hermit, and knows all about him now."
  :fergal => "Out on the hills, Fergal has stopped to carry a snail across the road."
  :nuala  => "Out on the hills, Nuala has eaten a whole meal sitting down."
  :oona   => "Out on the hills, Oona keeps running ahead to say hello to things."
}

pub table full_name(who: Villager) -> Str {
  :gran   => "Gran Malone"
  :tadhg  => "Old Tadhg Rooney"
  :tom    => "Tom Doran"
  :quill  => "Master Quill"
  :bridie => "Bridie Keogh"
  :declan => "Declan Fay"
  :mossie => "Mossie Flynn"
  :fergal => "Big Fergal Hanlon"
  :nuala  => "Nuala Malone"
  :oona   => "Oona Tierney"
}

// Each sketch has a clue to the villager's talent.
pub table sketch(who: Villager) -> Str {
  :gran   => "Has ruled the Malones since before most of them were born. Her one complaint is that people answer back, and she has been seen gazing at the hillside."
  :tadhg  => "Has played the fiddle for sixty years, and is deaf enough to enjoy it. He only really has the one note, but it carries for miles."
  :tom    => "Hears both sides of every quarrel, and agrees with each until he feels ill. He's wide awake by four, and kneads his cap while he listens."
  :quill  => "Has taught long division for thirty years without any of it going in. His foot taps under the desk, and he holds the ruler beneath his chin."
  :bridie => "Inherited the bakery, and beats the dough as though it owed her money. She likes the fire, and has bent three rolling pins."
  :declan => "Loves having his name over the pub, though he can't abide chat. No fight has ever lasted past his looking at it."
  :mossie => "Volunteers for everything, so as to be in on everything. He's worn out from going round to where the gossip is. If only it would come to him."
  :fergal => "Was made smith for being large. He apologizes to the horses, and children sit on his wall to have things explained."
  :nuala  => "Married into the Malones, and hasn't finished a sentence since. She keeps a small notebook of how things ought to be done."
  :oona   => "Minds the sheep, alone, all day. She's the fastest thing on two legs in the parish, and longs for a reason to knock on doors."
}

pub table ever_after(who: Villager) -> Str {
  :gran   => "Her sheep walk in single file, and are said to have very good manners."
  :tadhg  => "Three parishes now get up at six, whether they like it or not."
  :tom    => "He takes no side but the crust, and sleeps all afternoon."
  :quill  => "He plays until dawn, and has forgotten what seven eights are."
  :bridie => "Every gate in the county shuts like the crack of doom."
  :declan => "The matter of the ladder was settled in one word."
  :mossie => "He knows everything, and hasn't taken a step since June."
  :fergal => "The children have built him a bigger chair, and did the sums themselves."
  :nuala  => "She's on her fourth notebook. Gran is secretly proud."
  :oona   => "The letters sometimes arrive before they're finished."
}
