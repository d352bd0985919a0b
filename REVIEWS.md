# Reviews

## 2027-01-09, after Two more days

I played the built page in Chromium, by mouse, touch and keys, from 310 to 1920 pixels wide.

- **The rules held.** A separate model agreed with the page on who set out, each day's holders, the
  score and the result, in 207 random chases over all six tales. 75 of them were kept shining, and
  no day that had been read changed. Of 207 readings, each that promised a right place was true in
  the model, and none took over 0.1 s.
- In 140 crowded homecomings, half of them on a phone, no bubble was missing or on a face.
- I found nothing wrong with two tabs, full storage, damaged saves, a drag that ends off the map, a
  held Enter, or double taps on the notebook's steps.

### Bugs

1. **A small map is stretched, and loses its bottom quarter.**
   - Input: open the page 320 by 568, at one device pixel to a CSS pixel. It happens whenever the
     page loads with the map at most 300 device pixels wide, as at 331 by 700, or at 960 by 470 with
     a pixel ratio of 0.667, which is a small window zoomed out to 67%. A phone's denser screen is
     spared.
   - Right: the whole map shows, as it does at 332 wide. README.md says that it "has to stay in
     view", and that you drag the rainbow's end.
   - Seen: the houses and people are a third too tall, and no longer line up with the lanes. The
     forge, the post office and the crossroads are off the bottom, with Fergal, Mossie and Tadhg. The
     rainbow lands below the pointer: click on Bridie's feet, and its end is out of sight, while the
     notebook says "Bridie and Fergal can see it". site/test/lettering.py plays at 320 wide, and
     doesn't notice.
2. **A double click on Show me parks the rainbow for the wrong people.**
   - Input: at 1366 by 768 with nothing saved, choose Nuala, read the tea leaves ("lure just Gran,
     for a shower"), and double-click Show me.
   - Right: "Gran can see it", as after one click. README.md says that Show me "parks where just
     those people see it", and the notebook's steps all ignore a second click.
   - Seen: the reading closes, and "Tadhg, Tom and Mossie can see it". All ten first readings end
     that way, at 1920 by 1080 too. A double click on the book's Open buttons can also move the
     rainbow.
3. **"How it works" gives a rule that the homecoming doesn't follow.**
   - Input: in Ballystill, play a shower at (40, 170), and then a shower at (550, 430).
   - Right: "How it works" says that "a stand-in won't hand over their talent", and Quill's reading
     says that he's "a born fiddler". So either he keeps the fiddle, or the help should say that the
     talent must have been found.
   - Seen: he steps in as fiddler, and then "Tadhg wants it back, and Quill gives way".
   - README.md said the same of stand-ins and of seekers, and called it proved. Yet after a soak at
     (730, 240) and a shower at (700, 320), Quill comes home and "doesn't miss" the fiddle. The
     claims count only a talent that has been found, and README.md now says so.

### For the owner to decide

- **The tea leaves can lead into a dead end, and nothing says so.** README.md allows both. The
  searches below tried every spot on the meadow, in my model.
  - In Before the Fair, six of the ten opening readings make the tale impossible to win: those of
    Tadhg, Tom, Quill, Bridie, Declan and Oona. Following readings at random lost Topsy-turvy four
    times out of four.
  - In Fergal's Bad Knee, play showers at (950, 560), (50, 180) and (300, 480), a soak at (510, 610)
    and a shower at (660, 180). A reading named each of them. The tale can't be won now, and has no
    days to run out of, so it goes on for ever. All four readings say that no rainbow would do it
    "yet", and to lure nobody "just now". None suggests Undo.
- **A double click on Undo takes back two rainbows.** There's no redo, and the spot of the later one
  is gone. Someone who is clicking quickly may mean it, though.
- **On a phone, a long tail can give a bubble to the wrong speaker.** At 390 wide in Topsy-turvy, play
  showers at (540, 440) and (490, 340). Declan's "It's mine now!" is up by the hills, over Nuala, and
  its tail runs past Gran's bubble, so that both seem to be his. The notebook has it right.

## 2027-01-09, a second look

The code hasn't changed, so the bugs above are still open. I looked in Chromium where that review
didn't: at the page as it runs in real time, and at what the browser can do to it.

- **The notebook agreed with itself** in 581 random chases over all six tales, at three widths. "Next"
  matched the forecast, a villager's hours matched the Duties table, and "digs in" came true. The
  Chronicle matched the diary and the homecoming, and each Undo brought back the earlier village.
- With motion on, everyone walked to the right spot after each of 65 homecomings. In 506 villages at
  rest, no sign or name tag hid a face.
- I found nothing wrong with blocked storage, Back in the middle of a chase, a frozen tab, a game of
  300 rainbows, twenty changes of tale, the order of the focus, a long press or a second finger on the
  map, dark mode, forced colors, or muting. I counted the harp's notes, and didn't listen to them.

### Bugs

1. **The diary scrolls past a found talent before it has been on screen.**
   - Input: on a phone, 390 by 844, with nothing saved, let a shower shine at (730, 300) and just
     watch. That's the rainbow of the ticket's first case.
   - Right: day 2 is shown from its beginning, with "Mossie finds a talent!". It's the news that the
     game is played for, and it's what the player judges Two more days by.
   - Seen: the diary jumps to the day's last card. "Day 2" and Mossie's card aren't in view for a
     single frame, so it reads as if only Nuala had found hers. Tadhg's goes the same way on day 4.
     The map and the score are right, and you can scroll back, but the next day pulls the diary to
     its end again.
   - At 1366 by 768, a soak at (450, 500) skips Tadhg's talent. In the random chases, a talent's card
     was too far from the end of its day to show 39 times out of 88 at 390 by 844, 42 out of 117 at
     900 by 700, and 4 out of 131 at 1366 by 768.
2. **If the browser's graphics restart, the meadow and the faces stay blank.**
   - Input: open the page with canvases drawn on the GPU, and restart Chromium's GPU process, as a
     driver's reset would. I used SwiftShader, and DevTools' `Browser.crashGpuProcess`.
   - Right: the picture comes back, since the browser restores every canvas and tells the page so.
   - Seen: the houses and people come back, but on the page's dark green, with no sky, hills, grass,
     lanes or pond. The portraits are empty discs, each until its expression changes. A whole chase
     later the meadow is still gone. A reload mends it, and nothing that's saved is lost.
3. **A double click on a villager's Close moves the rainbow.** It's another way into bug 2 above.
   - Input: at 1366 by 768 with nothing saved, choose Gran or Nuala, and double-click Close.
   - Right: "Gran can see it", as before. Looking someone up shouldn't change the plan.
   - Seen: "Declan can see it", and the spot that had been chosen is gone.

### For the owner to decide

- **A promise can be broken at setting out with no warning.** README.md puts the warning in the
  forecast, which is only on the Rainbow tab, but Let it shine is under every tab. In Fergal's Bad
  Knee, open Duties, park at (200, 600) and let it shine. The first word of it is "Your promise is
  broken". Undo mends it.
- **A late click on Skip ahead adds two days.** When the last day comes by itself, Two more days
  takes the place of that button's left side. A click there a tenth of a second later made a shower
  a soak. Only Undo, and playing the rainbow again, takes that back.
- **On a phone held sideways, a villager's page opens at its foot.** At 844 by 390, Mossie's name and
  his sketch, which is the clue to his talent, are scrolled out of sight. After a reading, Show me is
  out of sight below.
