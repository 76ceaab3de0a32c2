# Bearings Across the Lake

A map and compass drill for paddlers. Each lake is invented, with a portage somewhere beyond its
islands. You take a bearing in three stages, and a canoe follows it to the shore.

1. **Edge.** Drag the compass until an edge catches on the canoe, and swing it onto the pencil line.
2. **Ring.** Turn the ring until its N points up the map.
3. **Correction.** Turn it again for the map's declination: subtract east, add west.

Each stage is then marked, and the next lake is picked to exercise your weak one. The buttons or
the arrow keys can do all that dragging does to a bearing. "Show me" demonstrates a stage, and "Try
it again" repeats a lake. Both make that try practice, which isn't recorded. The logbook keeps your
last 100 crossings in this browser.

It's written in Stet, whose pages are experimental. It has no server, and has only been tried in
Chromium.

    stet run --watch    # serves it at http://127.0.0.1:8080
    stet test           # needs Node 22.15 or later, and Chromium
    stet prove
    stet release        # writes the site to site/dist

## How it marks

| Stage | Compared with | Accurate | Mistakes that it names |
|-|-|-|-|
| Edge | the line to the portage | within 2° | sloppy (up to 20°), reversed (160° or more), not lined up |
| Ring | the plate as you laid it | within 2° | the same, and turning to the needle in place of the map's lines |
| Correction | the ring as you read it | exactly | backward (any turn the wrong way), skipped, miscounted |

- Only the edge's direction is marked, since a parallel edge gives the same bearing.
- Marks come after the landing, so a mistake is carried through as it would be on the water.
  Mistakes that cancel out are still marked. That includes turning the ring to the needle and
  skipping the correction, which works only on a map that's been turned to true north.
- You find the portage if you land on the mainland within 150 m of it.
- Declinations run from 8° to 22°, east or west.
- A stage needs work until it's been right twice running. The weak stage is the one of those that
  you've missed most in your last 8 crossings. A tie goes to a miss in the latest crossing, and
  then to the earlier stage.

| Weak stage | The next lake has |
|-|-|
| Edge or ring, last reversed | a southward line, with that part of the compass starting the wrong way round |
| Edge or ring, otherwise | a long line between two islands, and for the ring a large declination |
| Correction | a large declination that takes the bearing through north, on the same side until you get it right, and then on the other |

## What's proved

- **Bearings wrap.** They're whole degrees from 0 to 359, the gap between two is the short way
  round, and correcting for declination and then following the needle gives the map bearing back.
- **Each stage is marked from what you did before it.** Its mark depends only on the declination,
  what you did in it, and what the stage before left you with. It's accurate just when the table
  above says so, and the three errors add up to the canoe's whole drift.
- **The three mistakes are told apart.** A sloppy edge, a reversed edge or ring, and a backward or
  skipped correction are each named just when the table says.
- **Earlier stages stay as you left them.** Moving the compass changes the plate only at the first
  stage, the map bearing only at the second, and nothing once the canoe has left.
- **Every portage can be reached by a straight line over water.** The line starts on water, and
  shares no point with any shore, in exact arithmetic. Each invented lake is checked for that, and
  no other kind can be built. The check that the start is on water is itself only tested, as is
  that a lake is always found.
- **Three accurate marks always find the portage,** because each lake is also checked for every
  track within 4° of the line. Working out the line's bearing, and where a track lands, uses
  floating point and is only tested.
- **The next lesson is for the weak stage,** which is one that needs work and that no other such
  stage has been missed more than. A mistake in the latest crossing always gives a weak stage. A
  lesson's plan has the southward line, the reversed start or the correction through north that the
  table lists, and each invented lake is checked to have its plan's course and declination.
- **Practice gives no logbook entry,** and a landing gives at most one.

## What's only tested

All the rest: counting a stage's misses, breaking ties, which of a stage's lessons is picked, the
narrows, the other names for mistakes, dragging, saving, the wording, and everything that's drawn.
Page tests work the page by mouse, finger and keys, and read the shores, tracks, marks and logbook
back from it.

## The code

It's all in site/src.

| | |
|-|-|
| Rules | bearing, marking, outline, vector, lake, crossing, logbook, lesson, compass, drill |
| Inventing a lake | invent, shapes, names |
| State | session |
| The map | board, camera, chart, scenery, instrument, voyage |
| The panel | app, coach, debrief, progress, history, words |
| Test helpers | samples.tests, and paddler.tests, which works the page by what's drawn on it |

It uses Stet's look, icons, dialog, shortcuts and extra/data_table. It leaves out extra/zoomable,
because a drag on the map belongs to the compass and the stage sets the zoom, and extra/gestures,
because that reports pans and pinches, and the compass needs a turn about a point.
