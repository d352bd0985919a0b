// The harp plays a tune at each turn of the story, and its button silences it.
import browser
import icons { Icon }
import storage
import ../game
import ../story/tunes

const middle_c = 261.63
const seconds_per_note = 0.13

pub view Harp() {
  live is_on = storage.slot("harp", true)
  var audio: AudioContext? = none

  task play_along {
    restart on game.phase

    if not @is_on.value { return }
    chase = game.latest else return

    // A browser allows sound only after a press, and it takes one to start a chase.
    if @audio is none and game.phase is :away(_) and window.supports("AudioContext") {
      @audio = AudioContext()
    }

    context = @audio else return
    match game.phase {
      :away(day) => play(context, tunes.on_day(chase, day))
      :homecoming => play(context, tunes.at_homecoming(chase))
      :ended => play(context, if game.fate == :won { tunes.feast } else { tunes.lament })
      :planning => {}
    }
  }

  <button aria-pressed={@is_on.value} on.click={@is_on.set(not @is_on.value)}>
    <Icon name={if @is_on.value { icons.volume_2 } else { icons.volume_x }}/>
    <span>"Sound"</span>
  </button>
}

fn play(context: AudioContext, tune: [Int]) {
  for beat, note in tune {
    start = context.current_time + F64(beat) * seconds_per_note
    string =
      OscillatorNode(context, frequency: middle_c * (F64(note) / 12.0).exp2(), type: :triangle)
    volume = GainNode(context)
    volume.gain.set_value_at_time(0.07, start)
    volume.gain.exponential_ramp_to_value_at_time(0.0005, start + 1.2)
    string.connect(volume)
    volume.connect(context.destination)
    string.start(start)
    string.stop(start + 1.2)
  }
}
