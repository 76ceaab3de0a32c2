# Reviews

Bugs 1 to 4 below have been fixed. Of the questions for the owner, those about names and about warning
a paddler who's "Ready" are settled in README.md. How far a canoe backs, the way that it points, finding
the portage by luck and the layouts stay as they are.

## 2027-01-09, at 8bf8f68

I worked the built site in Chromium, by mouse, touch and keys, from 320 to 1920 px wide. I tried
checkouts that pass and fail, carrying on, double clicks, leaving under way, two windows, odd names,
12 full logbooks, full storage, damaged saves, and a logbook that the page at 6c30233 had saved. I
also followed 2,771 misses on 280 lakes through carrying on. I found no wrong mark, and two bugs.

"Heron Lake" below is `known_lake` in paddler.tests: a line of 046°, with 13° east.

### Bugs

**1. "Start afresh" doesn't start afresh, and the page stays locked.**

- Input: in a new browser, finish one crossing. Cut the last character off `party` in localStorage,
  or replace it with `junk` or an empty string. Reload, and press "Start afresh".
- Right: the message goes, and there's an empty "Paddler 1", as README.md says under "The party".
- Seen: a new lake is drawn behind "What's saved here is damaged", but the message stays, and the
  damaged text is still saved. Pressing again, Escape and a reload don't help, so nobody can use the
  page until the site's data is cleared by hand. It happens in the simulated browser too. The button
  does work if the browser also has a crossing from before there were parties.

**2. A change of turn loses a crossing when two windows each have a canoe under way.**

- Input: with a party of two, open the page in two windows that are both in view. Set a bearing in
  each, and press Paddle in both. Before either lands, give the turn to the other paddler in the first.
- Right: both crossings are in the logbook of the paddler who sent them. README.md says that changing
  the turn lands a canoe that's under way, that a landing gives an entry, and that tabs share the party.
- Seen: one crossing is saved, with no warning, in 12 tries out of 12. The first window's is written
  and then erased. In a checkout, with the first window's correction backward and the second's right,
  she was left "Checking, 1 of 5" with no weak stage, and her failed lake was gone. It needs real
  windows, and quick hands: the simulated test of this in roster.tests keeps both. With only one
  canoe under way, nothing was lost.

### For the owner to decide

- **Should carrying on back so far?** It backs until every promise of a new lake holds, and not only
  until the line is over water. On Heron Lake, lay the edge at 021°, do the rest right, and carry on
  from Mink Island. The line to the portage is clear from 90 m back, but the canoe backs 1,060 m,
  nearly to its start, and the page doesn't say why. Of the 2,771 misses, 378 backed over 500 m, and
  57 of those had a clear line at 90 m.
- **Should a wrong correction find the portage when she carries on?** On Heron Lake, lay the edge at
  051°, do the rest right, and carry on. The new line is 150 m long, and a backward correction ends
  "You found it, with some luck", though it's still marked Backward. A skipped correction would have
  found the portage after 361 of the misses, and a backward one after 162.
- **May the waiting canoe overlap the land?** It's always drawn pointing north. On Heron Lake, lay the
  edge at 037°, do the rest right, and carry on: the tip of its bow is on the island, though README.md
  says that it's off the shore. The bow or the stern was on land after 359 of the misses.
- **Should smaller phones work sideways?** README.md promises only 844 by 390. At 667 by 375 the map
  fills the height, and the instructions and the stage's buttons are all below the screen.
- **Should names be stricter?** A zero-width space (U+200B) is accepted as a name, and shows as blank.
  The Turkish "Işık" and "IŞIK" are accepted as two paddlers, though they differ only in case.

## 2027-01-09, a second review, at 6ada408

I looked where the review above didn't. In Chromium I tried closing the tab or the browser under way,
Back to a cached page, a frozen tab, storage that's refused or cleared, a damaged logbook from before
there were parties, questions left open in another tab, keys in each dialog, drags that end off the
map, tablets, a slow processor, and sorting and scrolling a full logbook. I compared 600 crossings
on the built site, with 43 checkouts, against a separate model of README.md's rules and the drawn
shores. Every mark, landing, weak stage and standing that I compared agreed. I also checked the
island's tag on 26,547 groundings, and the new line after 15,491 misses.

I found two small bugs. The code hasn't changed since the review above, so its two are still open.

### Bugs

**3. A "Begin" question that was left open in another tab wipes a checkout in progress.**

- Input: press "Begin a checkout", and leave its question open. In a second tab, begin a checkout for
  the same paddler, and do four lakes right. Go back to the first tab, and press "Begin".
- Right: she stays "Checking, 4 of 5", or is asked whether to give that up. README.md says that if
  she's in the middle of one, she gives that up first, and that giving up asks first.
- Seen: she's "Checking, 0 of 5", also after a reload, in 3 tries out of 3. The question says nothing
  of the checkout that it replaces. Her four crossings stay in her logbook, but no longer count toward
  "Ready". It needs no quick hands. Likewise, a "Give up" question that was left open ends a later
  checkout than the one that it asked about.

**4. After carrying on, there may be no pencil line to see.**

- Input: with an empty logbook and `FixedSeed { seed: 301 }`, the lake is Otter Slide Lake, with a line
  of 079° and 21° west. Lay the edge at 084°, do the rest right, and carry on.
- Right: she can see the line. The ticket says that it runs from the canoe to the portage, and the
  page tells her to lay the edge along it, and marks that to 2°.
- Seen: the new line runs 359° for 130 m, and the canoe and the portage's dot cover it, even at 1280
  by 800. She has to guess it from those two. It's rare: of 15,491 misses, with the edge up to 20° off
  on 500 lakes, this was the worst, and 20 left at most 30 m of line showing, which is 3 px on a phone.

### For the owner to decide

- **Should the three buttons be in view on a phone held sideways?** They fit its width, but at 844 by
  390 she may have to scroll the panel to find them. Lay the edge 12° off and apply the correction
  backward, and over half of each is cut off. After the miss in the ticket's case 7, they're wholly
  below the screen.
- **Should "Begin a checkout" warn a paddler who's "Ready"?** Its question doesn't say that she'll lose
  that standing, and nothing but five more lakes brings it back: giving up at once leaves her "Not
  yet". On a shared tablet, the next paddler can do this to her by forgetting to take the turn.
- **Should an upright tablet get a larger map?** At 820 by 1180 the map is 804 px wide. At 834 by 1194
  it's 394 px, about as on a phone, with most of the screen below it empty.
- **Should spaces inside a name count?** "Mary Ann" is accepted three times: with one space, with two,
  and with a no-break space. The first and the last look the same in the party's list.
