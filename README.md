# While They Chased the Rainbow

A small puzzle in a web page. You're a leprechaun, and all ten villagers of Ballystill are stuck in
the wrong life. Your only tool is a rainbow. Lure some of them off after the gold, and their duties
fall to others, who may find a talent and leave gaps of their own. When the seekers come home, you
read who wants their old life back and who won't hand it over. There's a book of six tales to play,
each with a wish to grant and a par to meet. In the first, no mistake makes it impossible. The others
have a promise to keep or only so many days, and can be lost.

    stet run --watch       # serves it at http://127.0.0.1:8080
    stet prove             # proves the rules
    stet test              # needs Node 22.15 or later, and Chromium
    stet test --scripts    # reads the words on the map too, which needs Python 3.10 or later

It's written in Stet, whose pages are experimental. It has only been tried in Chromium.

## The tales

All six are open from the beginning, and have the same people, map and rules.

| Tale | Wish: who must be in their right place | Terms | Par |
|-|-|-|-|
| Ballystill | Everyone | None | 3 |
| Bread and Iron | Tom and Bridie | Promise: the bakery is never neglected | 2 |
| Before the Fair | Everyone | 8 days | 3 |
| Fergal's Bad Knee | Everyone | Promise: Fergal never sets out | 4 |
| The Wedding | Everyone | Promise: neither bakery nor pub is ever neglected | 4 |
| Topsy-turvy | Everyone | 14 days | 5 |

The first four begin alike. The last two begin with other people in the duties.

- **A promise** is judged on the village as it's shown at setting out, on each day and after the
  homecoming. The forecast warns if setting out would break it, but the rainbow may still shine. It
  foretells no later break. The diary marks the first break, and the chase runs on.
- **Each spell uses its days,** and one that's longer than the days left can't shine.
- **The result comes after the homecoming.** A broken promise loses, even if the wish came true.
  Otherwise the wish wins, even on the last day. Otherwise, having no days left loses. No rainbow
  shines in a finished tale, but Undo reopens it. A dead end isn't announced.
- **The book** shows each tale's terms, par, progress and best, which is the fewest rainbows that
  have won it. A loss is in red. A best at par earns a pot of gold. Undo and Start over touch only
  the open tale, and never erase a best.
- **Each tale keeps its own rainbows and Chronicle.** Leaving one during a chase acts as a reload
  does, and a reload reopens the same tale. A game that was saved before there were tales opens as
  Ballystill, and counts as a best if it's won.

## How to play

- **Tales** opens the book. The open tale's wish, terms, par and days left head the notebook.
- **Drag the rainbow's end** on the map, or focus the map and use the arrow keys, with Shift for
  small steps. Everyone who stands in its light will set out, and the notebook says who would step
  in.
- Choose 2, 4 or 6 days, and **let it shine.**
- **The diary shows each day from its heading.** If the day is taller than the notebook, it then
  turns down the page by itself, so that every talent and a broken promise's mark are in view for at
  least a second. Scroll it yourself, and it stays put until the next day. **Skip ahead** goes
  straight to the last day.
- On the last day of a shower or a soak, **Two more days** makes it a soak or a deluge, and the diary
  carries on. It's still one rainbow, and goes just as if that spell had been chosen at first. The
  days that you've read don't change, and nor does the spell that's chosen for the next rainbow.
- **Choose a face** under the map to see what someone can do, how they feel about it and how much
  time they have. Their sketch is a clue to their talent, and the tea leaves spell it out and say
  what to do next.
- **Undo** takes back a whole rainbow, and leaves its final spell chosen. The game is saved in the
  browser. After a reload in the middle of a chase, everyone is home and the story is in the
  Chronicle, with any extra days. If a tab has missed what another one saved of a tale, its first
  Undo, Start over, Let it shine or Two more days there only brings it up to date.

## The rules, and what's proved

These are proved in site/src/rules, for each tale's first morning, and for every step that a chase
can take: setting out, a day's work and the homecoming. Everyone has a talent for one duty, and is
in their *right place* when they've found that talent and hold that duty.

- **Each duty has one holder or is neglected.** It's neglected only if nobody at home is capable of
  it and has the time. Nobody holds a duty that they can't do, or more than fits in their day.
  Someone who has found their talent has time for no other duty.
- **A vacancy goes to the most willing capable person who has time for it,** and in a tie to the
  elder. Vacancies are offered in the order of the Duties table, and each goes to the best of those
  who had the time when its turn came.
- **Only those who can see the rainbow set out,** and all of them do. They look from their longest
  duty, or else their haunt, and see for 230 units. Within that, a line of sight is blocked just
  when it passes through the circle that a house or a tree stands on.
- **Nobody performs a duty while away.** Everyone comes home at the end.
- Each day follows from the one before, for as long as the spell lasts, and the homecoming is held on
  the last. Each chase of a tale begins where the one before it ended.
- A talent is found on the second day at it, in no other way, and is never forgotten.
- Someone who stays at home loses a duty only by finding their talent in another, or at the
  homecoming, if it was a seeker's. If they already hold the duty that they have a talent for, any
  rainbow that they don't see leaves them in their right place.
- **Each duty that a seeker left is settled at the homecoming,** in one reunion. The seeker wants it
  back if they're keen on it or have found their talent in it. The stand-in keeps it, even so, if
  they've found their talent in it, or are keen and have had it for three days. If neither claims it,
  or it was neglected, it's a vacancy. **A talent that hasn't been found yet gives no claim.**
- The village is unstuck just when everyone is in their right place.

And these are proved of the tales, whatever is in a save:

- **A tale is won just when its wish is granted and its promise held** at setting out, on each day
  and after the homecoming of every chase. It's lost by its promise just when that didn't hold, and
  for want of days just when it did, the wish isn't granted and the days are all used.
- **A rainbow can shine just when the tale is unfinished, somebody sees it and its spell fits.** So
  the spells never add up to more than a tale's days.
- **Two more days can be had just when the last rainbow is a shower or a soak and the tale has the
  days.** The tale then goes just as if the longer spell had been chosen at first.
- **Two more days change no day that has passed.** No rainbow is lost or added, the same seekers are
  away, and the village is the same on every earlier day. That the diary's words stay the same, and
  that the button is there only on the last day, are only tested.
- When a promise is broken, the break that's reported is the first. Which duties it names is only
  tested.
- **A best is the number of rainbows in a real win,** and a longer win never replaces it. No change to
  the tale's rainbows erases it, unless it's made in a tab where that win's seekers aren't home yet.
- **A change from a tab that has missed some rainbows is refused,** and leaves the save as it was.

**Where the proofs stop,** here and for the tea leaves:

- They don't reach the page: what's drawn or put into words, what a click does, which day is shown,
  or the saving itself (game.stet and shelf.stet). So the page has to tell the rules truly which
  rainbows it was showing, and whether the seekers were home, and that's only tested.
- They take as given the tables of the cast and the tales, the map, how willing someone is, and what
  it is to have the hours or be in one's right place.
- They don't say that a call never panics. That nobody is still away when a chase begins is proved
  for a tale's own rainbows, and otherwise checked at run time.

### What's only tested

- **Each tale can be won in par, and never in fewer.** A test plays every spell for every group that
  any spot lures, up to one rainbow short of par, and finds no win. Another wins at par, with at
  least 1,000 square units to park each rainbow in. They count positions as the next test does.
- **In Ballystill, every position can still be won.** A test plays every spell for every group that
  any spot on the meadow lures, from all 27,431 positions that a player can reach. From each of
  them, six rainbows are enough, with at least 1,000 square units to park each one in. It counts two
  villages as one position if the same people hold the same duties and know their talents. That
  nothing else matters is tested by the plain model.
- **A plain model,** which shares only the cast's tables with the rules, gives the same holders and
  talents on every day, and the same reunions and homecoming. It's told who set out. From each of
  the three beginnings, it plays a thousand games of twelve rainbows that somebody sees. It plays
  generated ones as well. A second model, which has its own copy of the wishes and terms, ends two
  thousand goes at each tale as the rules do.
- **The notebook's words.** Through the first model's games, each card of the forecast and the diary,
  and each reunion's headline and upshot, is read back and compared with what happened.
- **The help's rule for the homecoming.** Its words are read back, and have to foretell each reunion
  of a hundred games.
- **The signs on the map.** site/test/signs.py plays the built page to a win, at a desktop's width
  and a phone's. At each step it reads what's written on the canvas, and checks each sign's words,
  colors and place.
- **The whole map is drawn, and the rainbow's end lands where you point.** site/test/sizes.py loads
  the page at fifteen sizes and zooms, and finds each face, each sign and the pot of gold.
- **No words on the map cover any others.** site/test/lettering.py checks that through random
  rainbows at three widths, and that every idle villager has a name tag and every speaker a bubble,
  which at a homecoming shows the right duty. It checks that no bubble or tail is on a face, and
  that each tail points at somebody, but only once at whom. It doesn't look while people are walking.
- **A player who only watches sees every talent.** site/test/diary.py watches crowded and random
  chases in six sizes of window, and times how long each heading, talent and broken promise stays in
  view.
- **Closing a dialog does nothing to what lay beneath it.** site/test/dialogs.py closes each one by
  its buttons, and from outside if it can be, with a double click and a double tap. The second half
  has to leave the page as the first did.
- **The rest of the page.** Page tests play it by pointer, touch and keys, read back the forecast,
  diary, table, homecoming, score, book and endings, and check the map's colors at chosen points.
  They press each button that saves in tabs that have missed a save. A generated test compares how
  far a ray of light reaches with the rule for sight. The light is drawn from 360 rays, so its edge
  can be a few units out, and the gold ring at someone's feet is what's exact. site/test/book.py
  checks that the book shows a win in green and a loss in red. No test listens to the sound.

## The tea leaves

A reading names the villager's talent. Someone who already holds that duty only has to stay at home
for it to show. If there's a promise, not just any rainbow will do, so their reading names one that
keeps it, or says that there's none. For anyone else, it gives the first of these that applies:

1. Whom to lure, and for which spell, so that they're in their right place after the homecoming.
2. If they lack the hours, whom to lure and for which spell as a first step, after which they have
   the hours or the duty.
3. That no single rainbow would do it yet, and to lure nobody. It gives their hours and duties if
   they lack the time, or else the holder and whoever would be offered the duty first.

It chooses among the rainbows that keep the tale's promise to the end of the chase, and fit the days
left. A reading that names one has a **Show me** button, which parks where just those people see it
and chooses the spell, without shining.

It takes the fewest seekers, then the shortest spell, and then the most room to park in. The same
village always gets the same reading on the same terms, and only Show me moves the rainbow. It looks
no further than one homecoming and one villager, so its rainbow may turn someone else out of their
place, use up the last days, or leave a tale that can no longer be won.

**The leaves can't tell a dead end.** In a tale with a promise or a limit on days, they own up to it:

- A reading that advises any rainbow adds that they look only one rainbow ahead, and that following
  them may cost the tale.
- One that sees no rainbow adds that the tale may be past winning, and suggests Undo. It leaves that
  out before the tale's first rainbow.

**A reading overlooks any patch of meadow that's too small to hold a square 10 map units wide,**
since that's too small to find with a finger. The map is 1000 units wide.

These are proved of a reading's advice:

- **Whenever it says to lure people, there's such a square on the meadow that just they see.**
- **Its rainbow keeps the promise and fits the days left,** and what it foretells comes true, for the
  spell that it names, from any spot that just they see.
- Show me finds such a spot, on the meadow.
- **It misses no better rainbow** that keeps the terms and has such a square. Better means higher in
  the list above, then fewer seekers, and then a shorter spell.
- It says that any rainbow out of their sight will do only when the villager holds the duty and
  there's no promise, and then any will.
- **"The way is blocked by" names just those who are in the way.** With all of them gone, the duty is
  vacant and the villager is first in line for it. If any one of them stays, that isn't so, whoever
  else goes.

That last is about the one duty, with everyone's hours as they stand. Those who go leave other
vacancies too, and one that's offered sooner can use up a rival's hours, or the villager's own. So
the names explain the obstacle, and aren't a list of people to lure.

A reading's words are only tested, by reading them back in random games and following them. So are
its warnings, the hours that it gives, the choice by room to park, and that it's given the right
promise and days left.

## What was decided where the brief is silent

- Seeing the rainbow means seeing its end, from near enough and with nothing in the way. Someone with
  several duties looks from the one that takes longest, and someone with none from their own haunt.
  Of two duties that take as long, it's the one that's higher in the Duties table.
- Vacancies that open together are offered one at a time, in the order of the Duties table.
- Two days at the right duty reveal a talent. Its finder drops every other duty, and has no time for
  any other again, even if they later lose their place.
- A seeker wants back a duty that they're keen on or have found their talent in. A stand-in keeps one
  that they've found their talent in, or one that they're keen on and have had for three days. A duty
  that neither claims, or that was neglected, is a vacancy like any other.
- Time passes only while a rainbow shines.
- A tall day's pages share its usual time, and the last of them shows its end. Only a day with more
  than four talents lasts longer for it. In a short window, the diary is brought into view at setting
  out, and after that it never scrolls the window.
- A winning rainbow that's taken back before its homecoming earns no best, even if another tab has
  already shown the win. One that's left by a reload, or for another tale, does.
- If the chosen spell is too long for the days left, the longest that fits is chosen instead.
- Two more days come out of a tale's days, so the button is disabled when there are none left.
- It's offered whether the homecoming would win or lose, and so gives neither away. Only the final
  spell is judged, so a shower that would have won earns no best by being kept shining.
- A double click or tap that closes a dialog does just what one does. Its second half is any press
  that comes within half a second and 40 pixels of the first.
- Each tab keeps its own open tale, and a new tab opens the one that was last chosen.
- Every bubble, and its tail, keeps off the villagers' faces, and not just a homecoming's. It takes
  the nearest room that does, however far, and covers a face only if it finds none. It doesn't dodge
  the leprechaun, who is never still.
- If a seeker left several duties, their bubble is about the first in the Duties table. So is a
  stand-in's.

The owner has settled these three, which stay as they were:

- A seeker has no first claim on a duty that was neglected while they were away, even one that they
  want back. After a shower at (382, 319) and a soak at (546, 429), Mossie wants the bell and nobody
  has it, but he's offered the bakery first, and the bell falls to Tadhg.
- Someone who has found their talent is too busy for any other duty, even after losing their place.
  So a duty can be neglected while a capable villager pines with nothing to do.
- "The way is blocked by" doesn't allow for the other duties that those people would leave. After a
  shower at (696, 396), Fergal's reading names Gran, Tom, Quill and Mossie, yet he'd get the school
  if just the first three went.

## The code

| In site/src | |
|-|-|
| rules/ | The cast, the rota, sight, the chase, the tales, bests and the hints, with their claims. It has no vars or views. |
| rules/proofs/ | The lemmas behind the order of vacancies, the survey of the meadow, and two more days. |
| story/ | Turns what happened into words and tunes. |
| paint/ | Draws the map and the faces, and finds room for the lettering. |
| game.stet | The state, and the ways to change it. |
| shelf.stet | A save for each tale. Only the player's plans are saved, and the tale is played again from them. |
| views/ | The page. |

It uses Stet's look, icons, dialog, tabs and data table. It leaves out extra/undo, since Undo only
drops the last saved plan, and so outlasts a reload. It leaves out widgets/shortcuts, since the only
keys belong to the map, and extra/zoomable, since the whole map has to stay in view and a drag on it
tows the rainbow. The book is six cards and not a data table, since it has nothing to sort or compare
by column.
