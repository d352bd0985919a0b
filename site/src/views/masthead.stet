// The title, the score, and the buttons that aren't part of a round.
import icons { Icon }
import ../game
import ../rules/cast { Villager }
import ./harp { Harp }
import ./help { Help }

pub view Masthead() {
  var is_help_open = false

  <header class="masthead">
    <h1>"While They Chased the Rainbow"</h1>
    <p class="score">
      <span>
        <b>"{game.village.count_in_place()} of {Villager.all.size}"</b> " in the right place"
      </span>
      <span>{game.chases.size.with_noun("rainbow", "rainbows")}</span>
    </p>
    <div class="tools">
      <button disabled={not game.telling.can_undo()} on.click={game.take_back()}>
        <Icon name={icons.undo_2}/><span>"Undo"</span>
      </button>
      <button disabled={game.chases.is_empty()} on.click={game.start_over()}>
        <Icon name={icons.rotate_ccw}/><span>"Start over"</span>
      </button>
      <Harp/>
      <button on.click={@is_help_open = true}>
        <Icon name={icons.circle_question_mark}/><span>"How it works"</span>
      </button>
    </div>
  </header>
  if @is_help_open { <Help on.close={@is_help_open = false}/> }
}
