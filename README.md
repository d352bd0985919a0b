# While They Chased the Rainbow

This is a small puzzle in a web page. You're a leprechaun, and all ten villagers of Ballystill are
stuck in the wrong life. Your only tool is a rainbow. Lure some of them off after the gold, and their
duties fall to others, who may find a talent and leave gaps of their own. When the seekers come home,
you read who wants their old life back and who won't hand it over.

Everyone has a hidden talent for one duty. They're in their *right place* when they've found that
talent and hold that duty. Your aim is to put people there with as few rainbows as you can.

## Play your first rainbow

The game is written in Stet, and needs Node 22.15 or later. Run this in the project's folder, and
open http://127.0.0.1:8080.

    stet run --watch

In a new game the rainbow is already parked, and the notebook by the map says "Gran can see it". It
forecasts that Nuala would take Gran's place as family tyrant.

1. Choose **A shower**, which lasts two days, and press **Let it shine**. Gran sets off, and the
   diary says "Nuala steps in".
2. Wait a few seconds. On day 2, it says "Nuala finds a talent!"
3. Press **Welcome them home**. You read "Gran wants it back, but Nuala won't hand it over".
4. Press **Carry on**. The score at the top says "1 of 10 in the right place".

For a second rainbow, choose Mossie's face under the map, and press **Read the tea leaves for a
hint**. They say "Mossie is a born publican. One rainbow would do it: lure just Declan, for a
shower." Press **Show me**, and the notebook says "Declan can see it".

## The controls

- **Drag the rainbow's end** to park it, or focus the map and use the arrow keys, with Shift for
  small steps. Its light falls on those who can see it, and the notebook says who would step in.
- **Choose a spell.** A shower lasts 2 days, a soak 4 and a deluge 6. If your choice is too long for
  the days left, the longest that fits is chosen instead.
- **Skip ahead** goes straight to a chase's last day.
- **Choose a face** to see what someone can do, how they feel about it and how much time they have.
  Their sketch is a clue to their talent.
- **Undo** takes back a whole rainbow, and leaves its final spell chosen. It reopens a finished tale.
  Like **Start over**, it touches only the open tale.
- **Tales** opens the book, which shows each tale's terms, par, progress and best. A loss is in red.
  The open tale's wish, terms, par and days left head the notebook.

## The rules

### The village

Time passes only while a rainbow shines. The seekers set out, each day of the spell follows from the
one before, and the homecoming is held on the last. The next chase begins where that one ended.

- **Only those who can see the rainbow's end set out,** and all of them do. They look from their
  longest duty, or from their own haunt if they have none. Of two duties that take as long, it's the
  one that's higher in the Duties table. They see for 230 units, on a map that's 1,000 wide, unless
  the line passes through the circle that a house or a tree stands on.
- **Nobody performs a duty while away,** and everyone comes home at the end.
- **Each duty has one holder or is neglected.** It's neglected only if nobody at home is capable of
  it and has the time. Nobody holds a duty that they can't do, or more than fits in their day.
- **A vacancy goes to the most willing capable person who has time for it,** and in a tie to the
  elder. Vacancies are offered one at a time, in the order of the Duties table, so taking one can use
  up the time for the next.
- **A talent is found on the second day at it,** in no other way, and is never forgotten. Its finder
  drops every other duty, and never has time for one again, even after losing their place. So a duty
  can be neglected while a capable villager pines with nothing to do.
- **Each duty that a seeker left is settled at the homecoming,** in one reunion. The seeker wants it
  back if they're keen on it or have found their talent in it. The stand-in keeps it, even so, if
  they've found their talent in it, or are keen and have had it for three days. A talent that hasn't
  been found gives no claim. If neither claims the duty, it's a vacancy. So is one that was
  neglected, even if its seeker wants it back.
- **Someone who stays at home** loses a duty only by finding their talent in another, or at the
  homecoming, if it was a seeker's. If they hold the duty that they have a talent for, any rainbow
  that they don't see leaves them in their right place.
- **The village is unstuck** just when everyone is in their right place.

### The tales

All six tales are open from the beginning, and have the same people, map and rules. The first four
begin alike, and the last two begin with other people in the duties.

| Tale | Wish: who must be in their right place | Terms | Par |
|-|-|-|-|
| Ballystill | Everyone | None | 3 |
| Bread and Iron | Tom and Bridie | Promise: the bakery is never neglected | 2 |
| Before the Fair | Everyone | 8 days | 3 |
| Fergal's Bad Knee | Everyone | Promise: Fergal never sets out | 4 |
| The Wedding | Everyone | Promise: neither bakery nor pub is ever neglected | 4 |
| Topsy-turvy | Everyone | 14 days | 5 |

- **A rainbow can shine** just when the tale is unfinished, somebody sees it and its spell fits the
  days left. Each spell uses up its days.
- **A promise** is judged at setting out, on each day and after the homecoming of every chase. The
  break that's reported is the first, and the chase runs on.
- **The result comes after the homecoming.** A broken promise loses, even if the wish came true.
  Otherwise the wish wins, even on the last day. Otherwise, having no days left loses.
- **Two more days** make the last rainbow's shower a soak, or its soak a deluge, if the tale has the
  days. It's still one rainbow, and the tale goes just as if the longer spell had been chosen at
  first. No day that has passed is changed.
- **A best** is the fewest rainbows that have won the tale. A longer win never replaces it, and Undo
  and Start over never erase it. But a winning rainbow that's taken back or kept shining before its
  homecoming earns none, even if another tab has already shown the win.
- **A tab that has missed some rainbows** can't change the tale's save. Its first Undo, Start over,
  Let it shine or Two more days only brings it up to date.

### The tea leaves

A reading names the villager's talent. Someone who already holds that duty is told to stay at home
for it to show. If there's a promise, their reading names a rainbow that keeps it, or says that
there's none. For anyone else, it gives the first of these that applies:

1. It says whom to lure, and for which spell, to leave them in their right place.
2. If they lack the hours, it gives a first step, after which they have the hours or the duty.
3. It says that no single rainbow would do it yet, and to lure nobody. It gives their hours and
   duties if they lack the time. Otherwise it says that the way is blocked by the duty's holder, and
   by whoever would be offered it first.

- **It chooses among the rainbows that keep the promise and fit the days left.** It takes the fewest
  seekers, then the shortest spell, and then the most room to park in. It overlooks any patch of
  meadow that can't hold a square 10 units wide, which is too small to find with a finger. The same
  village always gets the same reading on the same terms.
- **Only Show me moves the rainbow.** It's there when a reading names one. It parks where just those
  people see it and chooses the spell, without shining.
- **Those who block the way aren't a list of people to lure.** They're worked out for the one duty,
  with everyone's hours as they stand. If they went, they'd leave other vacancies too, and one that's
  offered sooner can use up a rival's hours, or the villager's own.
- **It looks no further than one homecoming and one villager.** So its rainbow may turn someone else
  out of their place, use up the last days, or lead to a dead end, which the game never announces.
- **In a tale with terms, it owns up to that.** A reading that advises any rainbow adds that
  following it may cost the tale. One that sees no rainbow adds that the tale may be past winning,
  and suggests Undo, unless there's nothing to undo.

### The page

- **The forecast** warns if setting out would break the promise, but the rainbow may still shine. It
  foretells no later break, which only the diary marks.
- **The diary shows each day from its heading.** It pages down a tall day to its end, so that every
  talent and a broken promise's mark are in view for at least a second. The pages share the day's
  usual time, and only a day with more than four talents lasts longer for it. If you scroll the
  diary, it stays put until the next day. In a short window it's brought into view at setting out,
  and after that it never scrolls the window.
- **The Two more days button** appears on the last day of a shower or a soak, and is disabled if no
  days are left. It's offered whether the homecoming would win or lose, and so gives neither away.
  The diary carries on, and the spell that's chosen for the next rainbow stays as it was.
- **A best at par** earns a pot of gold.
- **Each tale is saved in the browser,** with its own rainbows and Chronicle. If you reload or open
  another tale during a chase, everyone comes home, the story goes in the Chronicle with any extra
  days, and a win counts. Each tab keeps its own open tale through a reload, and a new tab opens the
  one that was last chosen. A save from before there were tales opens as Ballystill, and counts as a
  best if it's won.
- **A double click or tap that closes a dialog** does just what one does. Its second half is any
  press within half a second and 40 pixels of the first.
- **A speech bubble and its tail keep off the villagers' faces.** It takes the nearest room that
  does, however far, and covers a face only if it finds none. It doesn't dodge the leprechaun. If a
  seeker or a stand-in has several reunions, their bubble is about the first in the Duties table.

## What is proved

A proof covers every case, and `stet prove` checks them all.

- **The rules under "The village" are proved,** for each tale's first morning and for every step of
  any chase. The exception is which of two equally long duties someone looks from.
- **The six rules below the table of tales are proved,** whatever is in a save. Which duties a broken
  promise names is only tested, and so is the page's part in each rule.
- **The tea leaves' advice is proved sound.** Whenever it says to lure people, there's room to park
  where just they see it, and Show me finds such a spot on the meadow. From any such spot, the rainbow
  keeps the terms and does what was foretold. It says that any rainbow out of sight will do only to a
  holder with no promise at stake, and then any will.
- **It's proved to miss no better rainbow** that keeps the terms and has room to park. Better means
  higher in the numbered list, then fewer seekers, and then a shorter spell.
- **Those who block the way are proved to be just the right people.** With all of them gone, the duty
  is vacant and the villager is first in line. If any one stays, that isn't so, whoever else goes.

The proofs don't reach the page: what's drawn or put into words, what a click does, which day is
shown, or the saving itself. So the page has to tell the rules truly which rainbows it was showing,
and whether the seekers were home. They take as given the tables of the cast and the tales, the map,
how willing someone is, and what it is to have the hours or be in one's right place. They don't say
that a call never panics. That nobody is still away when a chase begins is proved for a tale's own
rainbows, and otherwise checked at run time.

## What is only tested

A test tries some cases. `stet test` needs Chromium, and `stet test --scripts` also runs the scripts
in site/test on the built page, which needs Python 3.10 or later.

- **Each tale can be won in par, and never in fewer.** A test plays every spell for every group that
  any spot lures, up to one rainbow short of par, and finds no win. Another wins at par, with at
  least 1,000 square units to park each rainbow in.
- **No mistake makes Ballystill impossible.** A test plays every rainbow from all 27,431 positions
  that a player can reach. From each, six rainbows are enough, with as much room to park. Both
  searches count two villages as one if the same people hold the same duties and know their talents.
- **Two plain models agree with the rules.** The first shares only the cast's tables, is told who set
  out, and remembers nothing but the position. It matches every day and homecoming of a thousand
  games from each beginning, and of generated ones. The second has its own copy of the wishes and
  terms, and ends two thousand goes at each tale as the rules do.
- **The notebook's words are true.** In those games, each card of the forecast and the diary, and each
  reunion, is read back and compared with what happened. Two more days have to leave the earlier
  days' words alone. The help's rule for the homecoming has to foretell each reunion of a hundred
  games.
- **A reading's words are true.** Tests read them back in random games and follow them. They also
  check its warnings, its hours, its choice by room to park, and that it's given the right terms.
- **The page does what this README says.** Page tests play the example above, and play by pointer,
  touch and keys. They read back the notebook, score, book and endings, check the map's colors at
  chosen points, and press each button that saves in tabs that have missed a save. A generated test
  compares the light with the rule for sight. No test listens to the sound.

| Script | What it checks |
|-|-|
| book.py | The book shows a win in green and a loss in red. |
| dialogs.py | Closing any dialog by a double click or tap does nothing to what lay beneath. |
| diary.py | Each heading, talent and broken promise stays in view, in six sizes of window. |
| lettering.py | At three widths, no words on the map cover others, and no bubble or tail is on a face. Everyone idle has a name tag, and every speaker a bubble about the right duty. Each tail points at somebody, but it checks only once at whom, and never while people are walking. |
| signs.py | Each sign has the right words, colors and place at every step of a win, on a desktop and a phone. |
| sizes.py | The whole map is drawn, and the rainbow lands where you point, at fifteen sizes and zooms. |

## Known limits

- Stet's pages are experimental, and the game has only been tried in Chromium.
- If the browser's graphics restart, the meadow and the portraits are blank until a reload.
- The warning that a promise would be broken is only on the Rainbow tab.
- A late click on Skip ahead can land on Two more days.
- A double click on Undo takes back two rainbows.
- On a phone held sideways, a villager's page opens at its foot.
- On a phone, a bubble's long tail can seem to be another speaker's.
- On a small phone, you may need to scroll to reach Show me.
- On a tall day, the diary's ordinary cards can go by unseen.
- The rainbow's light is drawn from 360 rays, so its edge can be a little out. The gold ring at
  someone's feet shows exactly who can see it.

## The code

| In site/src | What it holds |
|-|-|
| rules/ | The cast, the rota, sight, the chase, the tales, bests and the hints, with their claims. It has no vars or views. |
| rules/proofs/ | The lemmas behind those claims. |
| story/ | What happened, turned into words, cards and tunes, and the pace of the days. |
| paint/ | The map and the faces, and room for the lettering. |
| views/ | The page, with its labels and its help. |
| game.stet | The state, and the ways to change it. |
| shelf.stet | A save for each tale. Only the player's plans are saved, and the tale is played again from them. |

Tests build their rainbows and games with rules/helpers.tests, and play them on the page with
helpers.tests. The scripts play through site/test/support/game.py. Spec functions, the plain models
and the tests' own searches repeat the code on purpose, so that one slip can't change both.

The page uses Stet's look, icons, dialog, tabs and data table. It leaves out extra/undo, since Undo
only drops the last saved plan, and so outlasts a reload. It leaves out widgets/shortcuts, since the
only keys belong to the map, and extra/zoomable, since the whole map has to stay in view and a drag on
it tows the rainbow. The book is six cards and not a data table, since it has nothing to sort or
compare by column.
