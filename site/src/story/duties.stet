// The words that go with each duty.
import ../rules/cast { Duty }

pub table emblem(duty: Duty) -> Str {
  :baker      => "🍞"
  :peacemaker => "🕊️"
  :tyrant     => "👑"
  :publican   => "🍺"
  :shepherd   => "🐑"
  :teacher    => "📚"
  :ringer     => "🔔"
  :fiddler    => "🎻"
  :postie     => "✉️"
  :smith      => "🔨"
}
