# Slack in a Freight Train

A toy train whose couplings have a little free play. Nudge one wagon, and watch the bump run down
the train, over the hills and back again. It's a page of HTML and SVG, written in Stet. Stet's pages
are experimental, and this one has only been tried in Chromium.

    stet run --watch    # serves the page, and needs Node 22.15 or later
    stet test           # some of the tests need Chromium
    stet prove

## How to play

- **Drag any wagon,** in the close-up or on the whole line. The further ahead of it you get, the
  harder you pull. Or choose a wagon and press Nudge or Snatch, or open the engine's throttle.
- **Bend the track** by the knobs under it, with a pointer or the up and down keys.
- **Make up the train** from 1 to 60 wagons, with four loads and 0 to 16 mm of free play. Changing
  its length or its free play stands it back at its start, as Reset does.
- **Read the chart.** Each row is a coupling. Red is a pull, blue is a push, and a slanting streak is
  a jolt on its way. Slow helps you to follow one, and Sound lets you hear it.
- **A pull of over 6 N parts a coupling.** It latches again when its halves are pushed together.

The six scenes along the top each show one thing that slack does, and replace the track and the
train. Nothing is saved in the browser, but Copy link keeps a track and a train in an address.

The model takes a step each millisecond, in whole numbers. Past its free play a coupling is a lightly
damped spring. Gravity is about a twelfth of the Earth's, and the engine shuts off at a buffer stop.

## The rules

These are **proved**, in site/src/train.stet, coupling.stet and track.stet.

- **Wagons keep their order.** Each is wholly behind the one ahead of it on the track, whatever is
  done to the train.
- **A coupling is exactly one of stretched, slack, bunched or parted.** Unless it has parted, it's
  slack within its free play, both ends included, and stretched or bunched beyond that. Showing that
  state on the page is only tested.
- **A coupling passes no force within its free play,** or once it has parted. If a wagon's couplings
  are loose and nothing drives it, its speed is worked out as if it were alone, and if it would stand
  still alone, it does. Two wagons that touch stop each other, whether they're coupled or not.
- Only a stretched coupling pulls, and only a bunched one pushes.
- After each step, no coupling is holding more than 6 N. That a nudge doesn't part one is only tested.
- A post of the track goes to the height that it's given, and is never more than 350 mm above or
  below its neighbor.

These are **only tested**.

- The motion is believable: bumps travel and echo, momentum is passed along, energy isn't gained, and
  a train stretches on a hump and bunches in a dip.
- Both pictures, the chart, the tally and the hardest pull agree with the train.
- Dragging, bending, loading, the buttons, the keys and links do what they say, and a drag that's
  interrupted lets go.
- The scenes play out without parting the train, apart from Breakaway.

The sound is run by a test, but nobody has listened to it.

## The code

| In site/src | Files |
|-|-|
| The rules, with no vars or views | coupling, track, vehicle, train, recorder, railway, scenes, link |
| Geometry | rail, camera, grip, plan |
| State | session, screen, keys, sound, sharing |
| Views | app, closeup, scenery, stock, overview, posts, mark, band, chart, toolbar, yard, guide |

The page uses Stet's look, icons, toasts and shortcuts. It leaves out these parts:

- extra/zoomable and extra/gestures, since a drag here pulls a wagon and doesn't pan the picture. The
  close-up follows the chosen wagon by itself.
- extra/panes, since each drawing keeps its own shape and there's nothing to resize.
- Tooltips, since the controls are labeled in words.
