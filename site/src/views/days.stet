// The diary of the days while the seekers are away.
import browser
import ../rules/chase { Chase }
import ../story/diary
import ../story/words { names }
import ./breach { BreachMark }
import ./cards { Cards }

pub view Diary(chase: Chase, today: Int) {
  task show_today {
    restart on today

    // In a short window, the button that began the chase can be in view while the diary isn't.
    if today == 0 { Window.scroll_into_view("diary") }
    await next_draw()
    leaf = document.element("div#diary")
    await page_through(leaf, landmarks(leaf, today), diary.time_to_read(chase, today))
  }

  <div id="diary" class="leaf" tabindex="0">
    <h2>"{names(chase.seekers)} set off after the gold"</h2>
    <div class="days" role="log"><Days chase={chase} up_to={today}/></div>
  </div>
}

// What has to be seen of today, from the top down. The first morning begins with who set off.
fn landmarks(leaf: Element, today: Int) -> List<Element> {
  opening = if today == 0 { "h2" } else { ".day:last-child h3" }
  leaf.query_selector_all("{opening}, .day:last-child :is(.golden, li:last-child, .breach)")
}

// The room that's left above a landmark, in pixels. A new day slides up into some of it.
const headroom = 14.0

// Brings the first landmark to the top, and then in turn each one that's still out of sight. The
// pages share the time equally. A player who scrolls for themselves is left to it.
fn page_through(leaf: Element, landmarks: [Element], time: Duration) {
  var pages = List<Element>()
  (top, bottom) = part_in_window(leaf)
  for landmark in landmarks {
    if pages.last() is some(page) {
      depth = landmark.get_bounding_client_rect().bottom - page.get_bounding_client_rect().top
      if headroom + depth <= bottom - top { continue }
    }

    pages.push(landmark)
  }

  for page in pages {
    leaf.scroll_by(top: page.get_bounding_client_rect().top - headroom - part_in_window(leaf).0)
    left_at = leaf.scroll_top
    await sleep(time / pages.size)
    if (leaf.scroll_top - left_at).abs() > headroom { return }
  }
}

// The top and bottom of as much of the leaf as is on the screen.
fn part_in_window(leaf: Element) -> (F64, F64) {
  box = leaf.get_bounding_client_rect()
  (max(box.top, 0.0), min(box.bottom, F64(document.element("html").client_height)))
}

pub view Days(chase: Chase, up_to: Int) {
  for day in 0..=up_to {
    cards = diary.cards_on(chase, day)
    <section class="day">
      <h3>{diary.day_title(day)}</h3>
      if cards.is_empty() {
        <p class="small-news">{diary.small_news(chase, day)}</p>
      } else {
        <Cards cards={cards}/>
      }
      <BreachMark chase={chase} when={:day(day)}/>
    </section>
  }
}
