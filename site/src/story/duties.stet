// The words that go with each duty.
import ../rules/cast { Duty }

pub table emblem(duty: Duty) -> Str {
  :baker      => "🍞"
  :peacemaker => "🕊️"
  :tyrant     => "👑"
  :publican   => "🍺"
  :shepherd   => "🐑"
  :teacher    => "📚"
  :ringer     => "🔔"
  :fiddler    => "🎻"
  :postie     => "✉️"
  :smith      => "🔨"
}

pub fn as_label(duty: Duty) -> Text { "{emblem(duty)} {duty.title}" }

pub fn in_a_sentence(duty: Duty) -> Text { duty.title.lower_ascii() }

// What it is that's neglected, when a duty is.
pub table premises(duty: Duty) -> Str {
  :baker      => "bakery"
  :peacemaker => "peace"
  :tyrant     => "big house"
  :publican   => "pub"
  :shepherd   => "flock"
  :teacher    => "school"
  :ringer     => "belfry"
  :fiddler    => "dance"
  :postie     => "post office"
  :smith      => "forge"
}

pub table when_neglected(duty: Duty) -> Str {
  :baker      => "The oven is cold, and there's talk of eating the turnips."
  :peacemaker => "A quarrel over a borrowed ladder has reached three households."
  :tyrant     => "Nobody tells the Malones to go to bed, and so they haven't."
  :publican   => "The regulars stand outside the pub in their usual order."
  :shepherd   => "There are sheep on the hill, in the lane and in the confessional."
  :teacher    => "The children have formed a government."
  :ringer     => "With no bell, it's been about eleven o'clock all day."
  :fiddler    => "The dancers carry on in silence. It's very unsettling."
  :postie     => "The letters pile up, and the news in them goes off."
  :smith      => "The forge is out, and the horses are going about in their socks."
}

pub table when_done_without_talent(duty: Duty) -> Str {
  :baker      => "One of the loaves is now holding the chapel door open."
  :peacemaker => "Both sides agree on one thing, which is that this isn't helping."
  :tyrant     => "There's plenty of shouting, but it doesn't lead anywhere."
  :publican   => "The pints are two thirds froth."
  :shepherd   => "The flock is counted nightly, and never comes out the same."
  :teacher    => "The children have learned where the clock is."
  :ringer     => "Noon is rung at a range of times."
  :fiddler    => "It's either a jig or a lament. Opinion is divided."
  :postie     => "Everyone gets a letter, though seldom their own."
  :smith      => "The new horseshoes would suit a different sort of animal."
}

// What villagers call a duty when they're arguing over it.
pub table token(duty: Duty) -> Str {
  :baker      => "the oven"
  :peacemaker => "the olive branch"
  :tyrant     => "the big chair"
  :publican   => "the bar"
  :shepherd   => "the crook"
  :teacher    => "the chalk"
  :ringer     => "the bell rope"
  :fiddler    => "the fiddle"
  :postie     => "the postbag"
  :smith      => "the hammer"
}
