// What each villager says at a homecoming. `prize` is the thing that's at stake, such as "the
// oven".
import ../rules/cast { Villager }

pub fn wanting_back(who: Villager, prize: Str) -> Text {
  match who {
    :gran => "I'll have {prize} back now. And stand up straight."
    :tadhg => "I dreamt of {prize} every night in that bog."
    :tom => "I hate to make a fuss, but I would very much like {prize} back."
    :quill => "I think you'll find that {prize} is mine. I have it in writing."
    :bridie => "Hands off {prize}. I won't say it twice."
    :declan => "I'll be taking {prize} back now, so."
    :mossie => "I'm home! What did I miss? Who's been at {prize}?"
    :fergal => "I missed {prize} something terrible. If it's no trouble."
    :nuala => "I've come back for {prize}. No, I'm not asking."
    :oona => "I ran the whole way home for {prize}!"
  }
}

pub fn letting_go(who: Villager, prize: Str) -> Text {
  match who {
    :gran => "I've better things to frighten than {prize}."
    :tadhg => "Did I have {prize}? It had gone clean out of my head."
    :tom => "I slept, out there. Please don't give me {prize}."
    :quill => "On reflection, I never cared for {prize}."
    :bridie => "If I never see {prize} again, it'll be too soon."
    :declan => "I can take {prize} or leave it. Leave it, mostly."
    :mossie => "Sure there's no news at all in {prize}."
    :fergal => "It was so quiet without {prize}. I could hear the larks."
    :nuala => "I only had {prize} because nobody else would."
    :oona => "There's a whole world out there, and {prize} isn't in it!"
  }
}

pub fn holding_on(who: Villager, prize: Str) -> Text {
  match who {
    :gran => "You may have {prize} when I'm dead, and I've no plans."
    :tadhg => "What's that? Can't hear you. I'm keeping {prize}."
    :tom => "I see both sides, of course. But I'm keeping {prize}."
    :quill => "Possession of {prize} is nine tenths of the law, or 0.9."
    :bridie => "Anyone who wants {prize} can arm-wrestle me for it."
    :declan => "Now. We'll say no more about {prize}. It stays with me."
    :mossie => "Ah, you couldn't take {prize} off me now. I've told everyone!"
    :fergal => "I'm awful sorry. I don't seem able to let go of {prize}."
    :nuala => "I'm keeping {prize}. Wipe your feet."
    :oona => "You'd have to catch me first, and I've got {prize}!"
  }
}

pub fn giving_way(who: Villager, prize: Str) -> Text {
  match who {
    :gran => "I was only showing {prize} how it's done."
    :tadhg => "I've left {prize} somewhere about. Try the hedge."
    :tom => "Let's not fall out over {prize}."
    :quill => "I return {prize}, with a list of corrections."
    :bridie => "There's {prize}. That dent was there before."
    :declan => "I was only minding {prize}."
    :mossie => "A day or two more and I'd have got fond of {prize}."
    :fergal => "I gave {prize} a bit of a polish."
    :nuala => "Sorry. I hope I didn't wear out {prize}."
    :oona => "Grand, I was getting bored of {prize}."
  }
}
