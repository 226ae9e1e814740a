# Slack in a Freight Train

A toy train whose couplings have a little free play. Nudge one wagon, and watch the bump run down
the train, over the hills and back again. It's a page of HTML and SVG, written in Stet. Stet's pages
are experimental, and this one has only been tried in Chromium.

    stet run --watch    # serves the page, and needs Node 22.15 or later
    stet test           # some of the tests need Chromium
    stet prove

## Open questions

- **Should a scroll that begins on a slider leave it alone?** Chromium moves a slider to a finger as
  soon as that lands, so such a scroll can change the train's length or its free play. No wagon's
  load changes, and Back undoes it. The sliders are left as the browser has them.

## How to play

- **Drag any wagon,** in the close-up or on the whole line. The further ahead of it you get, the
  harder you pull. Or choose a wagon and press Nudge or Snatch, or open the engine's throttle.
  Hold Z or C to drag the chosen wagon, and X to hold it back. Snatch is a fixed blow, which now and
  then parts nothing.
- **Brake** with the lever, or V, B and N. Engine and Train both brake the engine at once, with 1 N.
  Train also works each wagon's air brake, of 0.1 N. The air takes 50 ms of the railway's time to
  reach each wagon from the one ahead, and so does a release. The lever and the throttle don't
  change each other.
- **Set the chosen wagon's handbrake** with Handbrake, or H. It resists at once with 0.3 N, in place
  of that wagon's air brake, and the air still goes past it. The engine has none. The button
  beside it releases them all, apart from those of wagons that the Wagons slider has cut off. No
  brake's control ends a pause.
- **Uncouple the chosen wagon** from the one ahead with Uncouple, or U, standing or moving, and in
  as many places as you like. The engine can then draw the front part away. That coupling is parted,
  or if it was bunched, it's shown as bunched until the pressure comes off. The air pipe is broken
  there, but Hardest pull keeps its figure. Uncouple moves nothing, ends no pause and changes no other
  control. It's disabled for the engine, and for a wagon that's already parted or uncoupled. The
  address doesn't keep it. The caption tells of the couplings that have parted and of those that are
  uncoupled but still bunched, with the place of one or the count of several.
- **Couple up again** by bringing the two parts back together. Until an uncoupled coupling has been
  drawn 10 mm past its free play, its pin stays lifted: it never pulls, it's bunched whenever the two
  parts press on each other, and a rattle or a nudge doesn't couple them up. Pushing its parted halves
  together with the engine or a hand does, unless that push was already going on when you uncoupled.
  So one that was uncoupled while bunched has to part first. A push counts only if no other coupling
  on its way is torn or has been drawn clear. Parts that draw clear and run together couple up, even
  just after Uncouple on a moving train.
- **Bend the track** by the knobs under it, with a pointer or the arrow keys. Up and down move a post
  by 50 mm, and left and right by 10. A knob doesn't take a finger that's nearer to a wagon.
- **Make up the train** from 1 to 60 wagons, with four loads and 0 to 16 mm of free play. Changing
  its length or its free play stands it back at its start, as Reset does. Wagons that you cut off
  come back with their loads and handbrakes, until you open another railway or reload. A mouse can
  sweep over the wagons' tiles. A finger loads one with a tap, and otherwise scrolls or zooms the page.
- **Read the chart.** Each row is a coupling. Red is a pull, blue is a push, and a slanting streak is
  a jolt on its way. Slow helps you to follow one, and Sound lets you hear it. A thin dark line runs
  along a row while the wagon of that number is braked.
- **Any pull of over 6 N parts a coupling,** even in a train that nobody has touched. That breaks the
  air pipe, so the brakes come on from there back, whatever the lever says. It latches again when its
  halves are pushed together. A nudge may part a train that has been strained against its brakes.

The seven scenes along the top each show one thing that slack does, and replace the track and the
train. The address keeps the track, the loads, the handbrakes and the free play, so a reload stands
the same train back at its start, and Copy link shares it. The browser's Back undoes a change or a
scene in the same way. A drag of a knob or a slider is one step of Back, together with any other
change that's made before the last finger leaves them. Nothing else is saved. A link whose track is
too steep is eased to fit, and a capital letter in its loads is a wagon with its handbrake set.

A train that's stood back at its start is whole, with its lever at Off and its air brakes released.
Its handbrakes stay set, and hold from the first moment. The Braking scene then runs its train for
four seconds unseen, and opens as the lever goes to Train.

The model takes a step each millisecond, in whole numbers. Past its free play a coupling is a lightly
damped spring, and wagons that squeeze it flat hit each other and go on together. Gravity is about a
twelfth of the Earth's, and the engine shuts off at a buffer stop. A brake is more friction: a fixed
force, whatever the load, that only ever resists its own vehicle's rolling.

## The rules

These are **proved**, in site/src/coupling.stet, vehicle.stet, train.stet, track.stet, pipe.stet,
railway.stet and recorder.stet.

- **Wagons keep their order.** Each is wholly behind the one ahead of it on the track, whatever is
  done to the train, and their loads are always the layout's, in the same order.
- **A coupling is exactly one of stretched, slack, bunched or parted.** Unless it has parted, it's
  slack within its free play, both ends included, and stretched or bunched beyond that.
- **A coupling passes no force within its free play,** or once it has parted. A vehicle feels nothing
  across such a coupling, whatever its other one is doing. It moves just as its forces take it, unless
  it runs into a neighbor or the end of the track. Neighbors touch only when their coupling is bunched.
- **Wagons that hit each other lose no momentum by it,** unless the train is at the very end of the
  track. Two that hit each other stop closing, to within half a millimeter a second. That they then
  go on together, and how three or more in a pile-up share their speeds, is only tested.
- Only a stretched coupling pulls, and only a bunched one pushes. Held still, it passes half a newton
  for each millimeter past its free play, and its damping only ever resists the motion.
- **A coupling holds up to 6 N,** and tears in the step that would take it over that. One that's torn,
  or uncoupled and drawn clear, latches in the step that brings it back to the middle of its play.
  No coupling is pulling when it latches.
- **Uncoupling changes no vehicle's place or speed, and no other coupling,** nor the layout, the lever,
  the throttle, the air or the recorder. That coupling is then parted, unless it's bunched, and it
  can't pull or tear until it has coupled up. No step of the train's motion uncouples a wagon.
- **Only a push couples up what has just been uncoupled,** until it has been drawn over 10 mm past its
  free play. The push has to be a new one, from the engine or a hand, that closes up parted halves.
- **A push never counts across a coupling that's torn or drawn clear.** The engine or a hand is
  pushing at a coupling just when it's driving toward it, with no such coupling between them as the
  step begins. That Uncouple is told of the throttle and the hand is only tested.
- A nudge, a snatch or a new load changes no vehicle but the one that it's for, and a bend changes
  none. As time runs, only the engine with its throttle open and a vehicle that's held are driven.
- The throttle shuts itself off just when the engine, or a wagon that hasn't parted from it, is on
  the buffer stop that it's driving toward.
- A vehicle with no force on it picks up speed only downhill or away from a buffer stop. Clear of
  the stops, forces and gravity act on it by Newton's law, on any slope, give or take friction and
  its brake.
- **A brake only resists,** and acts on no vehicle but its own. It never sets it moving, speeds it up
  or turns it round. Until the vehicle stands, it resists with its full 1 N, 0.1 N or 0.3 N, apart
  from rounding. Clear of the buffer stops, a standing vehicle picks up no speed until the other
  forces overcome its brake and friction.
- **Which brake is on.** The engine's is on just when the lever isn't at Off. A wagon has its
  handbrake on if that's set, and otherwise its air brake, just when the air has reached it. The
  train feels just those brakes. Time never moves the lever or a handbrake.
- **The air takes 50 ms a wagon.** A wagon's air brake will be on in 50 ms just if the coupling ahead
  is torn or uncoupled now, or the air brake ahead is on, or it's wagon 1 and the lever is at Train.
  What's proved is that the pipe queues each change for 50 ms and loses none. That a wagon's brake
  follows the front of that queue, and so keeps to this timing, is only tested.
- A new railway has its lever at Off and no air on its way, and is eased onto the hills with its
  handbrakes on. Setting one changes no other, and nothing of the train, the air or the lever.
- The recorder's hardest pull and push are the greatest that it has been shown, and it notes a
  tear just when it has been shown a torn coupling, never for one that was uncoupled.
- A post of the track goes to the height that it's given, and is never more than 350 mm above or
  below its neighbor. The others move only as far as they must. Between two posts the track never
  slopes against them, and it's level if they are.

**Where the proofs stop.** They're about calls that return. Sums and indexes that the compiler
couldn't prove safe are checked at run time, as is the number of a wagon or a coupling. The proofs
say nothing of what's drawn, of what each control does, of which way or how hard the engine or a hand
drives, of what each load weighs, or of how steep a slope is. The throttle's shutting off, the air's
travel and which brakes the train feels are proved for a run of one millisecond, and the page runs
many at a time. That each of those takes one step, which the recorder is then shown, is only tested.

These are **only tested**.

- **Each coupling is shown in its state, and each brake that's on is marked.** The page is run beside
  a second railway, in four scenes, and both pictures, the chart and the tally have to agree with it.
  The marks' shapes are measured in Chromium. The couplings' colors are read from the style sheets,
  and not from the screen.
- **A train that's never braked moves as it did before there were brakes,** to the nanometer, after
  ten seconds of five scenes. In those and the other two, **a train that's never uncoupled moves as it
  did before there was Uncouple.**
- The engine can draw the front away from an uncoupled wagon, whether the train was standing, leaning,
  running, backing or braking, as in site/src/uncoupling.tests. Parts that draw clear and then run
  together couple up, as they may if you uncouple while the air is still on its way down the train.
- Trains stop, stall, hang on a hill without creeping, and brake themselves on parting, as in
  site/src/brakes.tests.
- **Energy isn't gained** by a train that's left to roll, braked or not, on hills, at the buffer
  stops, as its wagons hit each other, or as it tears, is uncoupled and latches. That's checked after
  each step for 8 to 10 seconds. Since time goes in steps, it may waver by a third of a percent of the
  most energy of motion that the train has had, plus 10 nJ for rounding.
- **One nudge doesn't part a standing train** in the three seconds that follow, and a new train is
  whole, with or without brakes. The nearest case known is sixty coal wagons over the highest hump, at
  under 5.4 N. That isn't promised for a train that's moving, or one that the engine or a hand has
  strained against its brakes.
- The motion is believable: bumps travel and echo, momentum is passed along, and a train stretches on
  a hump and bunches in a dip.
- Once the close-up has caught up with the chosen wagon, that and its couplings' words are inside the
  picture, on any track.
- Each 20 ms of the chart has the ink of its strongest force, and a line if the wagon was braked in
  any part of it.
- Dragging, bending, loading, the buttons, the keys and links do what they say, and a drag that's
  interrupted lets go.
- **Scrolling or zooming never changes a load,** with up to three fingers on the tiles, or with a
  mouse that's held down on them.
- Each kind of change outlasts a reload, and the browser's Back and Forward undo and redo it.
- **One drag of a knob or a slider is one step of Back,** whatever a second finger does.
- **A finger on a wagon never bends the track,** and one on a knob does, on the steepest hills and on
  screens from 320 px wide. On a narrow screen's steep slope, a finger or a mouse may take the wagon
  next to the one that it's on.
- The caption tells of every coupling that's parted or uncoupled, and keeps its height from 320 px wide.
- The scenes play out without parting the train, apart from Breakaway.

The sound is run by a test, but nobody has listened to it. Touch is emulated in Chromium, and hasn't
been tried on a real phone.

## The code

| In site/src | Files |
|-|-|
| The rules, with no vars or views | coupling, track, vehicle, train, pipe, recorder, railway, scenes, link |
| Geometry | rail, camera, grip, plan |
| State | session, address, screen, keys, sound, sharing |
| Views | app, closeup, scenery, stock, overview, posts, mark, band, chart, toolbar, yard, guide |

The page uses Stet's look, icons, toasts and shortcuts. It leaves out these parts:

- extra/zoomable and extra/gestures, since a drag here pulls a wagon and doesn't pan the picture. The
  close-up follows the chosen wagon by itself.
- extra/panes, since each drawing keeps its own shape and there's nothing to resize.
- Tooltips, since the controls are labeled in words.
