import test_tabs { css, role }
import ../helpers { open_game, play, play_to_homecoming }
import ../rules/cast { Duty, Villager, first_feeling }
import ../rules/helpers as games { drawn_game, shower }
import ../rules/rota { Rota }

with test_tabs

test "the rules can be opened and closed" {
  tab = open_game()
  tab.click("How it works")
  expect tab.has_text(role(:dialog), "After 2 days at the right duty")
  expect tab.has_text(role(:dialog), "“Two more days” makes a shower a soak")
  expect tab.has_text(role(:dialog), "look only one rainbow ahead")
  expect tab.has_text(role(:dialog), "following them may cost the tale")
  tab.click("Close")
  expect tab.count(role(:dialog)) == 0
}

test "Quill hands the fiddle back, since he hasn't found his talent, and the help says as much" {
  tab = open_game()
  play(tab, [shower(40, 170)])
  play_to_homecoming(tab, shower(550, 430))
  expect tab.texts(css(".reunion strong")).has("Tadhg wants it back, and Quill gives way")
  tab.click("How it works")
  for rule in [
    "A seeker wants back a duty that they're keen on or have found their talent in.",
    "a stand-in keeps one that they've found their talent in, or are keen on and have had for 3 days.",
  ] {
    expect tab.has_text(role(:dialog), rule)
  }
}

// Reads one sentence of the help as a player would, and says whether it gives this person a claim.
fn gives_a_claim(sentence: Str, rota: Rota, who: Villager, duty: Duty, days_held: Int) -> Bool {
  days_needed = sentence.words().list().filter_map(word => word.to_int()).first() else 0
  is_talent_enough = rota.awakened.has(who) or not sentence.contains("found their talent")
  (sentence.contains("talent") and who.talent == duty and is_talent_enough)
    or (sentence.contains("keen")
      and first_feeling(who, duty) == :keen
      and days_held >= days_needed)
}

test "a player who goes by the help foresees how every reunion ends" {
  set_time_limit(120s)
  tab = open_game()
  tab.click("How it works")
  sentences = tab.texts(css(".help dd", showing: "stand-in")).join("").split('.').list()
  (of_seekers, of_stand_ins) = (sentences[0], sentences[1])
  is_neglect_a_vacancy =
    sentences.any(sentence => sentence.contains("neglected") and sentence.contains("offered round"))

  for seed in 0..100 {
    for chase in drawn_game(u32(seed)) {
      rota = chase.days[chase.last_day()].rota
      for reunion in chase.reunions {
        duty = reunion.duty
        is_wanted = gives_a_claim(of_seekers, rota, reunion.seeker, duty, 0)
        post = rota.posts.get(duty) else {
          expect reunion.outcome == :neglected and is_neglect_a_vacancy
          continue
        }

        is_kept = gives_a_claim(of_stand_ins, rota, post.holder, duty, post.days)
        expect is_wanted == (reunion.outcome is :handed_back | :refused)
        expect is_kept == (reunion.outcome is :refused | :passed_on)
      }
    }
  }
}
