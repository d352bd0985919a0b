// The book of tales, and the heading that says what the open one asks.
import icons { Icon }
import widgets/dialog
import ../game
import ../rules/tales { Tale }
import ../story/blurbs
import ./gold { PotOfGold }

pub view OpenTale() {
  var is_book_open = false

  <header class="open-tale">
    <p>
      <strong>{game.tale.title}</strong>
      <span>"Par {game.tale.par}"</span>
      if game.terms.days is some(days) { <span class="days-left">"{days} days left"</span> }
    </p>
    <button class="small" on.click={@is_book_open = true}>
      <Icon name={icons.library}/>"Tales"
    </button>
    <Asks tale={game.tale}/>
  </header>
  if @is_book_open { <Book on.close={@is_book_open = false}/> }
}

view Asks(tale: Tale) {
  live terms = blurbs.terms(tale)

  <p class="asks">
    <span><b>"Wish:"</b> " {blurbs.wish(tale)}"</span>
    <span><b>"{@terms.0}:"</b> " {@terms.1}"</span>
  </p>
}

view Book(on.close) {
  <dialog.Dialog class="light book" aria-label="The book of tales" on.close={on.close()}>
    <h2 tabindex="-1" autofocus>"The book of tales"</h2>
    <ul>
      for tale in Tale.all {
        <Listing
          tale={tale}
          on.choose={
            game.open(tale)
            on.close()
          }
        />
      }
    </ul>
    <footer><button class="primary" on.click={on.close()}>"Close"</button></footer>
  </dialog.Dialog>
}

view Listing(tale: Tale, on.choose) {
  live is_open = tale == game.tale
  live best = game.best_in(tale)
  live telling = game.telling_of(tale)

  <li class="tale-{tale.name}" aria-current={@is_open}>
    <h3>{tale.title}</h3>
    <button aria-label="Open {tale.title}" on.click={on.choose()}>"Open"</button>
    <Asks tale={tale}/>
    if @is_open and game.phase is :away(_) {
      <p class="progress">"A chase is under way"</p>
    } else {
      <p class="progress" class.lost={@telling.fate() is :broke_promise(_) | :out_of_days}>
        {blurbs.progress(@telling, was_won: @best is not none)}
      </p>
    }
    <p class="marks">
      <span>"Par {tale.par}"</span>
      if @best is some(best) {
        <span>"Best {best}"</span>
        if best <= tale.par { <PotOfGold/> }
      } else {
        <span class="aside">"No best yet"</span>
      }
    </p>
  </li>
}
