// The diary of the days while the seekers are away.
import ../rules/chase { Chase }
import ../story/diary
import ../story/words { names }
import ./breach { BreachMark }
import ./cards { Cards }

pub view Diary(chase: Chase, today: Int) {
  <div class="leaf" follow={today} tabindex="0">
    <h2>"{names(chase.seekers)} set off after the gold"</h2>
    <div class="days" role="log"><Days chase={chase} up_to={today}/></div>
  </div>
}

pub view Days(chase: Chase, up_to: Int) {
  for day in 0..=up_to {
    entries = diary.entries(chase, day)
    <section class="day">
      <h3>{diary.day_title(day)}</h3>
      if entries.is_empty() {
        <p class="small-news">{diary.small_news(chase, day)}</p>
      } else {
        <Cards entries={entries}/>
      }
      <BreachMark chase={chase} when={:day(day)}/>
    </section>
  }
}
