# Bearings Across the Lake

A map and compass drill for paddlers. Each lake is invented, with a portage somewhere beyond its
islands. You take a bearing in three stages, and a canoe follows it to the shore.

1. **Edge.** Drag the compass until an edge catches on the canoe, and swing it onto the pencil line.
2. **Ring.** Turn the ring until its N points up the map.
3. **Correction.** Turn it again for the map's declination: subtract east, add west.

Each stage is then marked, and the next lake is picked to exercise your weak one. The buttons or
the arrow keys can do all that dragging does to a bearing. "Show me" demonstrates a stage, which
counts as missing it. "Try it again" repeats a bearing, and after a miss, "Carry on from here" takes
a new one from where you landed. Both are practice, which isn't recorded.

A party can share the page, taking turns, and a checkout of five lakes with no hints says who's ready.

It's written in Stet, whose pages are experimental. It has no server, and has only been tried in
Chromium.

    stet run --watch    # serves it at http://127.0.0.1:8080
    stet test --scripts # needs Node 22.15 or later, and Chromium
    stet prove
    stet release        # writes the site to site/dist

## How it marks

| Stage | Compared with | Accurate | Mistakes that it names |
|-|-|-|-|
| Edge | the line to the portage | within 2° | sloppy (up to 20°), reversed (160° or more), not lined up |
| Ring | the plate as you laid it | within 2° | the same, and following the needle (its N within 2° of the needle) |
| Correction | the ring as you read it | exactly | backward (any turn the wrong way), skipped, miscounted |

- Only the edge's direction is marked, since a parallel edge gives the same bearing.
- Marks come after the landing, so a mistake is carried through as it would be on the water.
  Mistakes that cancel out are still marked.
- Any turn the wrong way is "Backward", even a stray 1°.
- You find the portage if you land on the mainland within 150 m of it. Distances are shown to the
  nearest 10 m, but one that's over 150 m is never rounded down to it.
- Declinations run from 8° to 22°, east or west.
- Once missed, a stage needs work until it's been right twice running. The weak stage is the one of
  those that you've missed most in your last 8 crossings. A tie goes to a miss in the latest
  crossing, and then to the earlier stage.

| Weak stage | The next lake has |
|-|-|
| Edge or ring, last reversed | a southward line, with that part of the compass starting the wrong way round |
| Edge or ring, otherwise | a long line between two islands, and for the ring a large declination |
| Correction | a large declination that takes the bearing through north, on the same side until you get it right, and then on the other |

### Show me

- Pressing it marks that stage "Shown", whatever the compass read before or reads afterward, and the
  page says so first. Stopping it or going Back doesn't undo that. The error beside the mark is that
  of the compass as you left it.
- Your other stages are marked as usual, and the crossing goes in the logbook. If you find the
  portage, the headline is "You found it, with help".
- "Shown" is a miss for the dots, the weak stage, the side of the next correction, and the count of
  crossings with every stage right. It never counts as reversed.
- The purple tracks show where the compass was off, so a stage that was shown and left right has none.
- "Try it again" begins with no stage shown, and is marked in the same way.

### The needle

- A map on a canoe's floor lies any way round. So on each lake the needle points a whole number of
  degrees from the map's north, from 45° to 135°, to either side, whatever the declination. It's the
  same through all three stages, on a second try, and when you carry on.
- With an accurate edge, setting the ring by the needle and skipping the correction never finds the
  portage.

### Carrying on

- "Carry on from here" is offered after any landing that misses the portage, even in practice.
- The canoe backs off along its own track until its bow is off the shore. As it's drawn, that puts
  its middle 90 m from where it struck.
- It backs farther only if it has to, 3 m at a time, to the first place that keeps every lake's
  promises: the line to the portage is over water, three accurate stages find the portage, and
  following the needle doesn't. If no place does, or the track was too short for that, it goes back
  to where it set out.
- The pencil line runs from there to the same portage, and you're marked against it. The old track
  and the island's tag go. The lake, its declination and the needle stay the same.
- A line under 900 m is ruled straight on past each end, by as much as it lacks, so that at least
  900 m lies on the map. The extra part is fainter, and goes when you paddle. A lake's first line is
  never that short.
- You have the instructions and "Show me", and no stage has been shown. The compass lies loose, with
  its plate and its ring as far from right as they first were on this lake.
- The page says that you're carrying on, in place of what the lake exercises, and that it's practice.
- After another miss you may carry on again. "Try it again" repeats the bearing that you've just
  taken, from the same place. A reload or a change of turn drops it, like any unfinished lake.

These must always hold:

- Carrying on changes nobody's logbook, weak stage or standing. The miss that led to it stays as it
  was logged.
- You always carry on from a place on the track that you've just paddled, as nearly as the map can
  show it.

## The party

- A party has 1 to 12 paddlers, who can be added, renamed and removed. Removing asks first.
- A name has 1 to 20 characters, as a reader would count them, without the spaces at its ends. No two
  are alike, ignoring case. A refusal says why.
- In deciding whether a name is blank or taken, the characters that Unicode says are ignorable by
  default are ignored, and any run of spaces, of any kind, counts as one. The name is still kept as it
  was typed. Look-alike letters count as different, and so do the Turkish "Işık" and "IŞIK". A party
  that was saved with blank or alike names keeps them until they're changed.
- Each paddler has her own logbook, dots, weak stage and lessons. "Clear the logbook" clears only
  hers, and her standing, even in the middle of a checkout.
- The page always shows whose turn it is. Changing it drops an unfinished lake, or lands a canoe
  that's under way, and gives the new paddler her own lake. Adding or renaming leaves the turn and
  the lake alone. Removing the paddler whose turn it is gives it to the first one.
- The list has everyone, in the order added, with her crossings, weak stage and standing. The count
  includes crossings that no longer fit in her logbook.
- A browser begins with "Paddler 1", who gets any logbook from before there were parties. Once a party
  has been saved, a tab that still has the old page no longer adds to it.
- A reload keeps the party and the turn, and all of a browser's tabs share them. If what's saved is
  damaged, the page says so, and saves nothing until you start afresh, with an empty "Paddler 1".
  That clears the message from every tab.
- A change of turn lands the canoes in every window, and first the one in the window that made it.
- A browser has no lock on what it saves, so if two windows save within a few milliseconds, one can
  overwrite the other. A window that hears within 10 seconds that its crossing was overwritten saves
  it again, after the other's. Two limits remain for saves at the same instant. A crossing can be lost
  if its window closes or freezes just then, as when the browser quits with two canoes under way. And
  any other change, such as a new name or the turn itself, may have to be made again.

## The checkout

- A paddler may begin one whenever no canoe is under way, and is first told what it takes to pass.
  If she's in the middle of one, she gives that up first. If she's "Ready", she's told that she no
  longer will be, unless she passes this one.
- It has five lakes, shuffled: the narrows, a southward line with the plate starting the wrong way
  round, one with the ring starting so, and a large east and a large west correction through north.
- While she takes a bearing, there are no instructions but the stage's heading, no "Show me", and no
  word of what the lake exercises. She sees its number, and keeps the figures and the other controls.
- Each lake is marked as usual, counts for her dots and weak stage, and is labeled in her logbook.
  There's no "Try it again" or "Carry on from here" until the checkout ends. Then they're ordinary
  practice, with the hints.
- She's "Ready" if she finds all five portages, and her fifteen marks are all Accurate, or all but one
  that's Sloppy. It ends as "Not yet" at the first landing that rules that out, and says what did.
  "Give up" asks first, and ends it in the same way. Her next lake is then an ordinary drill.
- A reload or another paddler's turn only pauses it. She comes back to a new lake of the same kind.
- If a lake's checkout has moved on by the time that its canoe lands, as it can in another tab, the
  crossing is logged as an ordinary one.
- Her latest checkout gives her standing: "Not checked", "Checking, 2 of 5" (lakes finished), "Not yet"
  or "Ready". Ordinary drills never change it, even when they push the checkout out of her logbook.
- A question may be left open while another tab goes on. If she has begun a checkout or become
  "Ready" since it was asked, agreeing changes nothing, and the page says why. That goes for
  beginning, giving up, clearing her logbook and removing her.

These must always hold:

- Nobody is "Ready" unless she herself finished all five lakes of one checkout, without hints, to
  that standard.
- Agreeing to a question never ends a checkout, or takes away a "Ready", that the question didn't
  mention. Those about clearing and removing mention them as her standing.
- A crossing counts only for the paddler who took its bearing. Nothing that she does on a lake changes
  another's logbook, weak stage or standing.
- A change of turn never loses a crossing, in any window.
- A logbook from before there were parties opens with the same marks and the same weak stage.
- Whatever was saved, the page either opens it or can be started afresh.

## The logbook and the screen

- Your logbook keeps your last 100 crossings, and shows each lake's name whole. It has no export.
- Crossings that were saved while the needle still showed the declination keep the marks they had.
- A reload before Paddle gives a new lake. If you leave the page after pressing Paddle, the canoe
  lands at once and the crossing is saved.
- Once you're aground, the map names that island in full, clear of the canoe.
- On a phone held sideways, at 844 by 390, the map and the stage's buttons are in view together.
- The three buttons that follow a miss fit a phone, upright or sideways.

## Known limits

The owner has accepted these.

- At 667 by 375, the stage's buttons are below the screen.
- At 834 by 1194, the map is only 394 px wide.
- At 844 by 390, the buttons after a miss can need scrolling.
- The waiting canoe points north, even if that touches a shore.
- On a short new line, a wrong correction may find the portage by luck.

## What's proved

The proofs have three limits, which apply to everything below.

- **They cover the rules, and not the page that uses them.** It's only tested that each button does
  what it says, that the page hands the rules the right lake and paddler, and that it shows and saves
  their answers.
- **Measuring on the map is only tested:** a line's bearing, the places along a track, where it lands
  and on what, and how far that is from the portage.
- **A lake's promises are checked as it's made,** and again for each place that you carry on from.
  It's proved that you only get one that passed, and only tested that one is always found.

### Marks

- **Bearings wrap.** They're whole degrees from 0 to 359, and the gap between two is the short way
  round. Correcting for declination and then following the needle gives the map bearing back.
- **Each stage is marked from what you did before it.** Its mark depends only on the declination or
  the needle, what you did in it, and what the stage before left you with. The three errors add up
  to the canoe's whole drift.
- **The marks follow the table under "How it marks",** for Accurate and for each mistake, unless the
  stage was shown. In older crossings, the needle is taken to lie along the declination, as it did then.
- **A stage that you were shown never counts as right.** It's marked "Shown" just when a
  demonstration has begun in it on this try, and that never changes another stage's mark for the
  same work. Each step of a demonstration gets nearer to the answer, and it stops on the exact one.
- **Earlier stages stay as you left them,** until you try again or carry on. The plate's direction
  changes only in the first stage, the map bearing only in the second, and no mark once the canoe has
  left. Going on and going back each move one stage, and Back takes the correction off.

### Lakes

- **Every portage can be reached by a straight line over water.** The line begins and ends on water,
  and touches no shore. The usual way of telling water from land, by counting the shores that a ray
  crosses, is only tested.
- **Only a landing on the mainland within 150 m finds the portage.** The distance that you're told is
  over 150 m just when you landed farther away than that. The figure itself is only tested.
- **Three stages that are set accurately always find the portage,** shown or not.
- **The needle is 45° to 135° from north, and never moves on a lake.** With an accurate edge,
  following it and skipping the correction sends the canoe at least 19° off the line, and never
  finds the portage. That it varies, and says nothing of the declination, is only tested.
- **The weak stage and its lesson follow the rules above,** including the count of misses, the ties,
  and the side of a correction. A mistake in your latest logged crossing always gives a weak stage.
- **A lake has what its lesson calls for:** the southward line, the reversed start, the declination
  of 15° or more, or the correction through north. In the narrows, a track 8° off either way hits an
  island.

### Practice and carrying on

- **Practice gives no logbook entry,** and never turns back into a try that counts. Only a second
  try or carrying on is practice. Any other landing gives one entry, with your work, the stages
  that were shown, and its outcome.
- **You can carry on just when you've landed and missed.** You keep the lake, the portage and the
  needle, and begin at the first stage, with none shown and the compass at least 30° from right.
  What's proved above of the line, the needle and accurate work holds from the new place too. That
  pressing the button changes no logbook or standing is only tested.
- **You carry on from a place that was worked out along your track,** or else from where you set out.
  That it's within 2.2 m of the track, short of the shore, and no farther back than it has to be, is
  only tested.

### The party and the checkout

- **A party has 1 to 12 paddlers, with names of 1 to 20 characters.** No change makes a name blank or
  two names alike, a name within the rules is accepted if there's room, and a refusal changes nothing.
  Which names count as blank or alike is only tested. Adding and renaming leave the turn. Removing
  moves it only if it was hers, and then to the first paddler.
- **Recording a crossing for one paddler changes nobody else.** Nor does clearing her logbook, or
  beginning or giving up her checkout. That it's recorded for the paddler who took its bearing, even
  if the turn has changed, is only tested.
- **A recorded crossing becomes her latest entry.** That she keeps her earlier ones, up to 100, is
  only tested.
- **She's "Ready" just when her latest checkout has five crossings that meet the standard,** and
  wasn't given up. So none of them had a stage shown, a missed portage, a wrong correction, or an edge
  or a ring more than 20° off. It's "Not yet" as soon as its crossings rule that out or she gives up.
  An ended checkout takes no more crossings, and its result never changes.
- **A checkout has each of the five kinds of lake once.** Only a crossing of the lake that's due adds
  to it, or is labeled as a checkout's. Any other leaves her standing as it was. That the hints,
  "Try it again" and "Carry on from here" are hidden meanwhile is only tested.
- **Agreeing to a question ends no checkout but the one that she had when it was asked,** and takes
  away no "Ready" that she didn't have then. An outdated question changes nothing, and any other is
  carried out. What the question says, that the page remembers how she stood, and that a checkout
  which was begun and then cleared outdates it too, are only tested.
- **The page asks first** before it clears a logbook, removes a paddler, or begins or gives up a
  checkout. It saves only by those, recording a crossing, adding or renaming, a change of turn, and
  starting afresh. These two proofs are about the page itself, and such proofs are experimental. That
  it starts afresh only when what's saved is damaged is only tested.

## What's only tested

All the rest: the length of a line, the spread of lakes, dragging, the wording, the reasons that it
gives, and everything that's drawn. So is saving, including a crossing when you leave the page, a
logbook from before there were parties, starting afresh, sharing between tabs, and keeping every
crossing through a change of turn.

- A drill is compared with a plain model on generated steps, and landings with a walk along the track,
  including tracks that graze a corner or run along a shore.
- Carrying on is followed through miss after miss on many lakes, and checked against the track, the
  shores and each place nearer to the landing. The ruled line is walked, to see how much of it shows.
- A party is compared with a plain model on generated turns, checkouts, late landings, open questions
  and names. Page tests have several tabs paddle, change the turn and begin a checkout at once.
- test/windows.mjs changes the turn with canoes under way in up to five real Chromium windows.
- The page is opened on generated saves, whole and damaged, with and without room to save.
- An edge that rests on the canoe or the portage stays there through generated swings.
- Page tests work the page by mouse, finger and keys, on east and west lakes, and read the shores,
  tracks, marks and logbook back from it. For each lesson, the drawn map and compass are compared
  with the drill behind them.
- The north lines, the needle, the declination diagram, and the compass's arrows and lines are
  measured as Chromium lays them out. So are a phone's screen, upright and sideways, the party's list
  and the logbook's cells.
- An island's name tag is checked against the canoe and the map's other writing, on many lakes.

Nothing checks the map's trees and contours, any color but the needle's, or any icon but those on
the turning buttons.

## The code

It's all in site/src, but for the script in test/.

| | |
|-|-|
| Rules | bearing, marking, outline, vector, lake, crossing, logbook, lesson, compass, drill, checkout, party |
| Inventing a lake | invent, shapes, names |
| State | session |
| The map | board, camera, chart, scenery, name_tag, instrument, voyage |
| The panel | app, coach, debrief, progress, examiner, history, roster, words |
| Tests of several files | carrying_on.tests, saving.tests |
| Test helpers | samples.tests, and paddler.tests, which works the page by what's drawn on it |

It uses Stet's look, icons, avatar, dialog, shortcuts and extra/data_table. It leaves out
extra/zoomable, because a drag on the map belongs to the compass and the stage sets the zoom, and
extra/gestures, because that reports pans and pinches, and the compass needs a turn about a point. It
has no menus, because the turn is taken in the party's list, beside each standing, and no toasts,
because a refusal or a checkout's result has to stay until it's read.
