// The diary of the days while the seekers are away.
import browser
import ../rules/chase { Chase }
import ../story/diary
import ../story/pace
import ../story/words { names }
import ./breach { BreachMark, breach_notice }
import ./cards { Cards, golden_card, last_card }
import ./paging { page_through }

pub view Diary(chase: Chase, today: Int) {
  task show_today {
    restart on today

    // In a short window, the button that began the chase can be in view while the diary isn't.
    if today == 0 { Window.scroll_into_view("diary") }
    await next_draw()
    leaf = document.element("div#diary")
    landmarks = leaf.query_selector_all(landmarks_of(today))
    await page_through(leaf, landmarks, pace.time_to_read(chase, today))
  }

  <div id="diary" class="leaf" tabindex="0">
    <h2>"{names(chase.seekers)} set off after the gold"</h2>
    <div class="days" role="log"><Days chase={chase} up_to={today}/></div>
  </div>
}

// Selects what has to be seen of today. The first morning begins with who set off. The day is only
// long enough for as many as pace.most_landmarks gives, so a new kind has to be counted there too.
fn landmarks_of(today: Int) -> Text {
  heading = if today == 0 { "h2" } else { ".day:last-child h3" }
  "{heading}, .day:last-child :is({golden_card}, {last_card}, {breach_notice})"
}

pub view Days(chase: Chase, up_to: Int) {
  for day in 0..=up_to {
    cards = diary.cards_on(chase, day)
    <section class="day">
      <h3>{diary.day_title(day)}</h3>
      if cards.is_empty() {
        <p class="small-news">{diary.small_news(chase, day)}</p>
      } else {
        <Cards cards={cards}/>
      }
      <BreachMark chase={chase} when={:day(day)}/>
    </section>
  }
}
