# Reviews

Gaps 1, 2, 4 and 5 of the first review have since been mended, and so has gap 1 of the second. The owner has
decided that the others stay as they are.

## 9 January 2027, at 6053aad

**No bug found.** I tried the built page in Chromium, against a model of the rules that I wrote separately.

- 435 random selections and scores, with extra weight on the grounds that opened or closed. Some 9,500
  listed lines and their labels, the wall and table of 757 of them, and the legend all matched the model.
- Some 3,000 random steps of goals, whistles, pins, Back, Forward, reloads and changes of fixture. The cue
  sheet matched the model's wording, marks and order. One run lost a click, and so did three when I logged
  them: my script had left the cue sheet open, since Escape closes a tooltip first.
- A sheet saved by the previous build, with that build still open in another tab. Three tabs at once. Full
  storage, which warns. Double clicks, Caps Lock, 335 quick key presses, reordering by keyboard, 30–30 on a
  phone, and nonsensical addresses.

**For the owner to decide.** README.md allows each of these, but they could hurt her. The worst is first.

1. **"Copy all" gives a false line with no warning.** In Inchbarrow v Dunmarrow at 0–3, pin "This is the
   first time Dunmarrow have scored three or more since 29 August 2026 …". Press Shift+A and "Full time".
   The match ended 0–2, and the sheet marks the line "Out of date", but it's copied as plain fact.
2. **A line from before kick-off is never marked.** Before Glasshaven v Elmsworth, pin "Glasshaven have won
   their last 6 matches …", and end the match 0–1. The line is now false, but it looks as sound as those
   that keep up. The ticket asks that it stay as it was saved, and says nothing of a mark.
3. **A tab at an old score can take away the mark.** Open Glasshaven v Elmsworth at 1–0 in two tabs, and pin
   "If it stays 1–0, Elmsworth will have lost their last 11 …". End the match 1–1 in the first. A third tab
   with no match shows "Out of date", until the second is reloaded. Then it shows the line with no mark.
4. **One stray click drops the score.** At 2–0 in that match, click Harrowby v Lythmoor, and then Glasshaven
   v Elmsworth again. It's before kick-off, with no warning, and only Back recovers the score.
5. **A record that's equaled can hide one that's broken.** In that match at 0–5, both "All" and "Records"
   have "Elmsworth’s joint-biggest margin of victory on record". Neither has their biggest margin or highest
   score against Glasshaven, which are outright records. They count as repeats, though the list has room.
6. **"Equals record" may not.** For Harrowby against Glasshaven, the "joint-longest run of matches unbeaten
   … on record is 8". The run that it equals opens the data, and is "at least 8", which only the evidence says.

## 9 January 2027, again, at 7ca9086

**No bug found.** The review above checked the sentences and the pins, so I tried the charts, the controls
and the browser around them, on the built page in Chromium.

- 500 random steps by mouse and keys. After each, every bar, share, season and ground's tally matched a
  recount of the walls, and the list, evidence and controls matched a fresh load of the same address.
- 462 fixtures, scores and stages at 1280 by 720, where the best two lines always fit. I also read 82 shapes
  of sentence, taken from 70 selections, for what a listener would take them to mean.
- Each season's column at four widths, drags that end off the chart, the slider with Back, touch on a phone,
  tooltips over other controls, and sorting the table. The goal keys from each stop of Tab, and with Ctrl,
  Alt or Meta. Four quick goals, then a reload and Back.
- A sheet of 15 lines, dragged to its end and dropped outside, and double clicks on a line's Remove. Coming
  back from another page after a second tab had pinned a line. Three far-off time zones and languages.

**For the owner to decide.** No rule forbids these, but they could hurt her. The worst is first, and the six
above are still open.

1. **A goal that's keyed while the cue sheet is open is ignored, with no warning.** In Glasshaven v Elmsworth
   at 1–0, pin "If it stays 1–0, Elmsworth will have lost their last 11 …", open the sheet and press h. The
   score and the line stay at 1–0, and the sheet covers the scoreboard. So she can't watch her lines keep up,
   and neither Help nor README.md says to close the sheet first.
2. **"Copied" covers the cue sheet's "Close".** At 1280 by 720, pin the first five lines of the opening page,
   open the sheet, and click "Copy all" and then "Close". The click lands on the notice, which was still there
   12 seconds later with the pointer on it. Escape closes the sheet.
3. **A line can keep up until it says nothing.** In Inchbarrow v Dunmarrow at 0–5, pin "… Inchbarrow’s
   joint-biggest margin of defeat since 5 September 1992", and press h four times. It reads "If it stays 4–5,
   this will be Inchbarrow’s biggest margin of defeat since 21 November 2026", with no mark. That's true only
   because it's their first defeat since then.
4. **In high contrast, no match lights up.** With Chromium emulating forced colors, the wall, the seasons'
   columns and the clubs' bars are blank. The sentences, the map and the table can still be read.
5. **A damaged cue sheet opens as empty, with no warning.** I cut the end off its saved text by hand, and
   found no way that the page itself would. The next pin starts a new sheet, and the old text is kept only
   under the storage key "cue-sheet.unread".

**Cosmetic.** The evidence panel cuts off 10 of the 15 pixels of its table's scroll bar.
