# Bearings Across the Lake

This is a map and compass drill for paddlers, so that before a trip they can find a portage across a
lake full of islands. The page invents a lake, you take a bearing on it, and a canoe follows that
bearing to the shore. Each stage of your work is then marked, and the next lake is picked to exercise
your weak one. A party can share the page by taking turns, and a checkout of five lakes with no hints
says who's ready.

## Running it

It's a web page with no server. It's written in Stet, whose pages are experimental, and it has only
been tried in Chromium. You need `stet` and Node 22.15 or later, and Chromium for the tests. Run these
commands from the top of the project.

This serves the page at http://127.0.0.1:8080 until you stop it:

    stet run --watch

These prove the claims and run all the tests, which takes several minutes:

    stet prove
    stet test --scripts

This proves and tests the page, and then writes the finished site to site/dist:

    stet release

## One crossing

Your lakes are random, so take Heron Lake, which the tests use. A pencil line runs 046° from the canoe
to the portage. The map says that the declination, which is the gap between true and magnetic north,
is 13° east. You take the bearing in three stages.

1. **Edge.** You drag the compass until an edge catches on the canoe, and swing it onto the pencil
   line. Say that you're careless, and leave it at 040°.
2. **Ring.** You turn the ring until its N points up the map. It now reads 040°.
3. **Correction.** You turn it again for the declination, subtracting east and adding west. Here
   040° − 13° is 027°, so you steer that.

You press Paddle. The canoe goes 040° across the map, which is 6° left of the line, and runs aground
on Lynx Island, 370 m from the portage. The edge is marked "Sloppy, −6°". The ring and the correction
are both "Accurate", since each was right for what you had before it. The crossing goes in your
logbook, and the edge becomes your weak stage, so your next lake has a long line between two islands.

Before that, you press "Carry on from here" to practice. The canoe backs off the island, and the new
line runs 063°. This time you lay the edge on it, read 063°, steer 050°, and find the portage.

## What's proved, and what's only tested

A proof covers every input, while a test covers only those that it tries. The proofs here have three
limits, which apply to all of this section.

- **They cover the rules, and not the page that uses them.** It's only tested that each button does
  what it says, that the page hands the rules the right lake and paddler, and that it shows and saves
  their answers.
- **Measuring on the map is only tested.** That means a line's bearing, the places along a track,
  where it lands and on what, and how far that is from the portage.
- **A lake's promises are checked as it's made,** and again for each place that you carry on from.
  It's proved that you only get one that passed, and only tested that one is always found.

### The rules that must always hold

The first three come from SPEC.md.

1. **Bearings are whole degrees that wrap around, so 359 and 1 are two apart.** This is proved.
2. **Each stage is marked from what you actually did before it.** It's proved that its mark depends
   only on the declination or the needle, what you did in it, and what the stage before left you with.
3. **Every portage can be reached by a straight line over water.** It's proved that the line begins
   and ends on water, and touches no shore. The usual way of telling water from land, by counting the
   shores that a ray crosses, is only tested.
4. **Carrying on changes nobody's logbook, weak stage or standing, and the miss that led to it stays
   as it was logged.** It's proved that its landing gives no logbook entry. That pressing the button
   changes nothing is only tested.
5. **You always carry on from a place on the track that you've just paddled, as nearly as the map can
   show it.** It's proved that the place was worked out along your track, or else is where you set
   out. That it's within 2.2 m of the track, short of the shore, and no farther back than it has to
   be, is only tested.
6. **Nobody is "Ready" unless she herself finished all five lakes of one checkout, without hints, to
   its standard.** It's proved that she's "Ready" just when her latest checkout has five crossings that
   meet the standard, and wasn't given up. So none of them had a stage shown, a missed portage, a wrong
   correction, or an edge or a ring more than 20° off. That the page hides the hints is only tested.
7. **Agreeing to a question never ends a checkout, or takes away a "Ready", that the question didn't
   mention.** Those about clearing and removing mention them as her standing. It's proved that agreeing
   ends no checkout but the one that she had when it was asked, and takes no "Ready" that she didn't
   have then. What the question says, and that the page remembers how she stood, are only tested.
8. **A crossing counts only for the paddler who took its bearing, and nothing that she does on a lake
   changes another's logbook, weak stage or standing.** It's proved that recording a crossing for one
   paddler changes nobody else, and nor does clearing her logbook, or beginning or giving up her
   checkout. That it's recorded for the right paddler, even if the turn has changed, is only tested.
9. **A change of turn never loses a crossing, in any window.** This is only tested, and
   [Saving](#saving) gives its limit.
10. **A logbook from before there were parties opens with the same marks and the same weak stage.**
    This is only tested.
11. **Whatever was saved, the page either opens it or can be started afresh.** This is only tested.

### What else is proved

The details of these rules are under [The other rules](#the-other-rules).

- **The marks follow their table,** for Accurate and for each mistake, unless the stage was shown.
  The three errors add up to the canoe's whole drift. Correcting for declination and then following
  the needle gives the map bearing back.
- **A stage that you were shown never counts as right.** It's marked "Shown" just when a
  demonstration has begun in it on this try, and that never changes another stage's mark for the
  same work. Each step of a demonstration gets nearer to the answer, and it stops on the exact one.
- **Earlier stages stay as you left them,** until you try again or carry on. The plate's direction
  changes only in the first stage, the map bearing only in the second, and no mark once the canoe has
  left. Going on and going back each move one stage, and Back takes the correction off.
- **Only a landing near enough on the mainland finds the portage,** and the distance that you're told
  is over the limit just when you landed beyond it. The figure itself is only tested.
- **Three stages that are set accurately always find the portage,** whether or not they were shown.
- **The needle is no shortcut.** With an accurate edge, following it and skipping the correction sends
  the canoe at least 19° off the line, and never finds the portage. It keeps to its range, and never
  moves on a lake. That it varies, and says nothing of the declination, is only tested.
- **The weak stage and its lesson follow their rules,** including the count of misses, the ties, and
  the side of a correction. A mistake in your latest logged crossing always gives a weak stage.
- **A lake has what its lesson calls for,** which may be the southward line, the reversed start, a
  declination of 15° or more, or the correction through north. In the narrows, a track that's 8° off
  either way hits an island.
- **Practice gives no logbook entry,** and never turns back into a try that counts. Only a second
  try or carrying on is practice. Any other landing gives one entry, with your work, the stages that
  were shown, and its outcome.
- **You can carry on just when you've landed and missed.** You keep the lake, the portage and the
  needle, and begin at the first stage, with none shown and the compass at least 30° from right.
  What's proved of the line, the needle and accurate work holds from the new place too.
- **The party keeps to its size, and each name to its length.** No change makes a name blank or two
  names alike, a name within the rules is accepted if there's room, and a refusal changes nothing.
  Which names count as blank or alike is only tested. Adding, renaming and removing move the turn
  only as their rule says.
- **A recorded crossing becomes her latest entry.** That she keeps her earlier ones is only tested.
- **A checkout has each of its kinds of lake once.** Only a crossing of the lake that's due adds to
  it, or is labeled as a checkout's, and any other leaves her standing as it was. It's "Not yet" as
  soon as its crossings rule out "Ready" or she gives up. An ended checkout takes no more crossings,
  and its result never changes. That it hides "Try it again" and "Carry on from here" is only tested.
- **An outdated question changes nothing, and any other is carried out.** That a checkout which was
  begun and then cleared outdates it too is only tested.
- **The page asks first** before it clears a logbook, removes a paddler, or begins or gives up a
  checkout. It saves only by those, recording a crossing, adding or renaming, a change of turn, and
  starting afresh. These two proofs are about the page itself, and such proofs are experimental. That
  it starts afresh only when what's saved is damaged is only tested.

### What's only tested

All the rest is only tested. That includes the length of a line, the spread of lakes, dragging, the
wording, the reasons that the page gives, everything that's drawn, and all the rules under
[Saving](#saving).

- A drill is compared with a plain model on generated steps, and landings with a walk along the track,
  including tracks that graze a corner or run along a shore.
- Carrying on is followed through miss after miss on many lakes, and checked against the track, the
  shores and each place nearer to the landing. The ruled line is walked, to see how much of it shows.
- A party is compared with a plain model on generated turns, checkouts, late landings, open questions
  and names. Page tests have several tabs paddle, change the turn and begin a checkout at once.
- test/windows.mjs changes the turn with canoes under way in up to five real Chromium windows.
- The page is opened on generated saves, whole and damaged, with and without room to save.
- An edge that rests on the canoe or the portage stays there through generated swings.
- Page tests work the page by mouse, finger and keys, on east and west lakes, and read the shores,
  tracks, marks and logbook back from it. For each lesson, the drawn map and compass are compared
  with the drill behind them.
- The north lines, the needle, the declination diagram, and the compass's arrows and lines are
  measured as Chromium lays them out. So are a phone's screen, upright and sideways, the party's list
  and the logbook's cells.
- An island's name tag is checked against the canoe and the map's other writing, on many lakes.

Nothing checks the map's trees and contours, any color but the needle's, or any icon but those on
the turning buttons.

## Known limits

The owner has accepted these.

- At 667 by 375, the stage's buttons are below the screen.
- At 834 by 1194, the map is only 394 px wide.
- At 844 by 390, the buttons after a miss can need scrolling.
- The waiting canoe points north, even if that touches a shore.
- On a short new line, a wrong correction may find the portage by luck.

## The other rules

### Marks

| Stage | Compared with | Accurate | Mistakes that it names |
|-|-|-|-|
| Edge | the line to the portage | within 2° | sloppy (up to 20°), reversed (160° or more), not lined up |
| Ring | the plate as you laid it | within 2° | the same, and following the needle (its N within 2° of the needle) |
| Correction | the ring as you read it | exactly | backward (any turn the wrong way, even a stray 1°), skipped, miscounted |

- Only the edge's direction is marked, since a parallel edge gives the same bearing.
- Marks come after the landing, so a mistake is carried through as it would be on the water.
  Mistakes that cancel out are still marked.
- You find the portage if you land on the mainland within 150 m of it. Distances are shown to the
  nearest 10 m, but one that's over 150 m is never rounded down to it.

### Lakes and lessons

- Declinations run from 8° to 22°, east or west.
- A map on a canoe's floor lies any way round. So on each lake the needle points a whole number of
  degrees from the map's north, from 45° to 135°, to either side, whatever the declination. It's the
  same through all three stages, on a second try, and when you carry on.
- Once missed, a stage needs work until it's been right twice running. The weak stage is the one of
  those that you've missed most in your last 8 crossings. A tie goes to a miss in the latest
  crossing, and then to the earlier stage.

| Weak stage | The next lake has |
|-|-|
| Edge or ring, last reversed | a southward line, with that part of the compass starting the wrong way round |
| Edge or ring, otherwise | the narrows, which is a long line between two islands, and for the ring a large declination |
| Correction | a large declination that takes the bearing through north, on the same side until you get it right, and then on the other |

### Show me

- "Show me" demonstrates a stage, and marks it "Shown", whatever the compass read before or reads
  afterward. The page says so first. Stopping it or going Back doesn't undo that. The error beside the
  mark is that of the compass as you left it.
- Your other stages are marked as usual, and the crossing goes in the logbook. If you find the
  portage, the headline is "You found it, with help".
- "Shown" is a miss for the dots that show your latest marks, the weak stage, the side of the next
  correction, and the count of crossings with every stage right. It never counts as reversed.
- The purple tracks show where the compass was off, so a stage that was shown and left right has none.

### Trying again and carrying on

- "Try it again" repeats the bearing that you've just taken, from the same place. It begins with no
  stage shown, and is marked in the same way.
- "Carry on from here" takes a new bearing from where you landed. It's offered after any landing that
  misses the portage, even in practice, so after another miss you may carry on again.
- The canoe backs off along its own track until its bow is off the shore. As it's drawn, that puts
  its middle 90 m from where it struck.
- It backs farther only if it has to, 3 m at a time, to the first place that keeps every lake's
  promises: the line to the portage is over water, three accurate stages find the portage, and
  following the needle doesn't. If no place does, or the track was too short for that, it goes back
  to where it set out.
- The pencil line runs from there to the same portage, and you're marked against it. The old track
  and the island's tag go. The lake and its declination stay the same.
- A line under 900 m is ruled straight on past each end, by as much as it lacks, so that at least
  900 m lies on the map. The extra part is fainter, and goes when you paddle. A lake's first line is
  never that short.
- You have the instructions and "Show me". The compass lies loose, with its plate and its ring as far
  from right as they first were on this lake.
- The page says that you're carrying on, in place of what the lake exercises, and that it's practice.
  A reload or a change of turn drops it, like any unfinished lake.

### The party

- A party has 1 to 12 paddlers, who can be added, renamed and removed.
- A name has 1 to 20 characters, as a reader would count them, without the spaces at its ends. No two
  are alike, ignoring case. A refusal says why.
- In deciding whether a name is blank or taken, the characters that Unicode says are ignorable by
  default are ignored, and any run of spaces, of any kind, counts as one. The name is still kept as it
  was typed. Look-alike letters count as different, and so do the Turkish "Işık" and "IŞIK". A party
  that was saved with blank or alike names keeps them until they're changed.
- Each paddler has her own logbook, dots, weak stage and lessons. "Clear the logbook" clears only
  hers, and her standing, even in the middle of a checkout.
- The page always shows whose turn it is. Changing it drops an unfinished lake, and gives the new
  paddler her own. It lands the canoes that are under way in every window, and first the one in the
  window that made it.
- Adding or renaming leaves the turn and the lake alone. Removing a paddler moves the turn only if it
  was hers, and then to the first paddler.
- The list has everyone, in the order added, with her crossings, weak stage and standing. The count
  includes crossings that no longer fit in her logbook.

### The checkout

- A paddler may begin one whenever no canoe is under way, and is first told what it takes to pass.
  If she's in the middle of one, she gives that up first. If she's "Ready", she's told that she no
  longer will be, unless she passes this one.
- It has five lakes, shuffled: the narrows, a southward line with the plate starting the wrong way
  round, one with the ring starting so, and a large east and a large west correction through north.
- While she takes a bearing, there are no instructions but the stage's heading, no "Show me", and no
  word of what the lake exercises. She sees its number, and keeps the figures and the other controls.
- Each lake is marked as usual, counts for her dots and weak stage, and is labeled in her logbook.
  There's no "Try it again" or "Carry on from here" until the checkout ends. Then they're ordinary
  practice, with the hints.
- The standard for "Ready" is that she finds all five portages, and her fifteen marks are all
  Accurate, or all but one that's Sloppy. It ends as "Not yet" at the first landing that rules that
  out, and says what did. "Give up" ends it in the same way. Her next lake is then an ordinary drill.
- A reload or another paddler's turn only pauses it. She comes back to a new lake of the same kind.
- If a lake's checkout has moved on by the time that its canoe lands, as it can in another tab, the
  crossing is logged as an ordinary one.
- Her latest checkout gives her standing: "Not checked", "Checking, 2 of 5" (lakes finished), "Not yet"
  or "Ready". Ordinary drills never change it, even when they push the checkout out of her logbook.
- A question may be left open while another tab goes on. If she has begun a checkout or become
  "Ready" since it was asked, it's outdated, and the page says why agreeing did nothing. That goes for
  beginning, giving up, clearing her logbook and removing her.

### Saving

- A reload keeps the party and the turn, and all of a browser's tabs share them.
- A reload before Paddle gives a new lake. If you leave the page after pressing Paddle, the canoe
  lands at once and the crossing is saved.
- Your logbook keeps your last 100 crossings. It has no export.
- A browser begins with "Paddler 1", who gets any logbook from before there were parties. Once a party
  has been saved, a tab that still has the old page no longer adds to it.
- Crossings that were saved while the needle still showed the declination keep the marks they had,
  since their needle is taken to lie along it.
- If what's saved is damaged, the page says so, and saves nothing until you start afresh, with an
  empty "Paddler 1". That clears the message from every tab.
- A browser has no lock on what it saves, so if two windows save within a few milliseconds, one can
  overwrite the other. A window that hears within 10 seconds that its crossing was overwritten saves
  it again, after the other's. Two limits remain for saves at the same instant. A crossing can be lost
  if its window closes or freezes just then, as when the browser quits with two canoes under way. And
  any other change, such as a new name or the turn itself, may have to be made again.

### The screen

- The buttons or the arrow keys can do all that dragging does to a bearing.
- Once you're aground, the map names that island in full, clear of the canoe.
- The logbook shows each lake's name whole.
- On a phone held sideways, at 844 by 390, the map and the stage's buttons are in view together.
- The three buttons that follow a miss fit a phone, upright or sideways.

## The code

It's all in site/src, but for the script in test/. A module's tests are in the .tests file of the same
name, and its styles in the .css file.

| Subject | Files |
|-|-|
| The rules of a crossing | bearing, marking, outline, vector, lake, crossing, compass, drill, try_kind |
| The rules of a party | logbook, lesson, checkout, receipt, party, and its parts party_names and party_questions |
| Inventing a lake | invent, shapes, names |
| The lake in hand | session, pointer, camera, glide |
| What's saved | saved, damage, races, questions |
| Drawing the map | board, chart, instrument, voyage |
| Placing things on the map | area, legends, route, scenery, name_tag |
| The page and its panel | app, coach, debrief, progress, examiner, history, roster, words |
| Tests that span modules | carrying_on.tests, show_me.tests, screens.tests, older_saves.tests |
| Test helpers | samples.tests, and paddler.tests, which works the page by what's drawn on it |

A spec function or a test's plain model may look like a copy of the code that it checks. Keep the two
apart, or one slip would change both.

It uses Stet's look, icons, avatar, dialog, shortcuts and extra/data_table. It leaves out
extra/zoomable, because a drag on the map belongs to the compass and the stage sets the zoom, and
extra/gestures, because that reports pans and pinches, and the compass needs a turn about a point. It
has no menus, because the turn is taken in the party's list, beside each standing, and no toasts,
because a refusal or a checkout's result has to stay until it's read.
