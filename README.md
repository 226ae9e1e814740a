# Slack in a Freight Train

This page is a toy train whose couplings have a little free play. It shows where the ripple of bangs
in a starting freight comes from. You nudge one wagon, and watch the bump run down the train, over
the hills and back again. The page is HTML and SVG, and is written in Stet.

## Start it and play

You need Stet, and Node 22.15 or later. Run this in the project's folder:

    stet run --watch

1. Open http://127.0.0.1:8080. You'll see a close-up of a few wagons, the whole line under that, and
   a chart.
2. Press **There and back**, along the top. The engine is nudged, and a red streak slants down the
   chart as the pull passes from coupling to coupling. Hardest pull reads 3.7 N.
3. Press **Reset**, and then **Uncouple**. The caption says, "The train has parted between wagons 2
   and 3." Press **Ahead**, and the engine draws two wagons away, while the rest stand braked.
4. Press **Reset** again, and the train is whole.

Now drag any wagon, in either picture. The further ahead of it you get, the harder you pull. Pull the
knobs under the whole line to make hills, and use **Make up the train** to change the wagons. Each of
the seven scenes along the top shows one thing that slack does, and the keys are listed at the foot
of the page.

## What is proved, and what is only tested

The compiler **proves** the main rules of the train itself, for every input. Wagons keep their order.
A coupling is exactly one of stretched, slack, bunched or parted, passes no force within its free
play, and tears at over 6 N. A brake only ever resists, and uncoupling moves nothing.

All that you see and press is **only tested**. So is the way that a whole train behaves over time,
such as that it gains no energy. No proof says which way or how hard the engine or a hand drives, what
a load weighs, or how steep a slope is.

    stet prove
    stet test    # Some of the tests need Chromium.

Stet's pages are experimental, and this one has only been tried in Chromium. Touch has only been
emulated there, and a test runs the sound, but nobody has listened to it.

## The rules

Each rule says whether it's proved or only tested. The proofs are about calls that return. The number
of a wagon or a coupling is checked at run time, as is any sum or index that the compiler couldn't
prove safe.

The model takes a step each millisecond, in whole numbers. The rules about the throttle's shutting
off, the air's travel and the brakes that the train feels are proved for a run of one millisecond. The
page runs many at a time, and it's only tested that each of those takes one step, which the chart's
recorder is then shown.

### Motion

Gravity is about a twelfth of the Earth's, and wagons that squeeze a coupling flat hit each other.

- *Proved.* Each wagon is wholly behind the one ahead, whatever is done to the train, and the wagons
  always carry the loads that they were given, in the same order.
- *Proved.* A vehicle moves just as its forces take it, unless it runs into a neighbor or the end of
  the track. Off the buffer stops, forces and gravity act on it by Newton's law, give or take friction
  and its brake. With no force on it, it picks up speed only downhill or away from a buffer stop.
- *Proved.* Wagons that hit each other lose no momentum by it, unless the train is at the very end of
  the track, and two that hit stop closing, to within half a millimeter a second. That they then go on
  together, and how a pile-up of three or more shares its speed, is only tested.
- *Proved.* A nudge, a snatch or a new load changes no vehicle but the one that it's for, and a bend
  changes none. As time runs, only a vehicle that's held and an engine with its throttle open are driven.
- *Proved.* The throttle shuts itself off just when the engine, or a wagon that hasn't parted from it,
  is on the buffer stop that it's driving toward.
- *Tested.* A train that's left to roll gains no energy, whether or not it's braked, crashes, tears, is
  uncoupled or latches. Since time goes in steps, its energy may waver by a third of a percent of the
  most energy of motion that it has had, plus 10 nJ. That's checked at each step for 8 to 10 seconds.
- *Tested.* Bumps travel and echo, and momentum is passed along. A train stretches on a hump, and
  bunches in a dip.

### Couplings

- *Proved.* A coupling is exactly one of stretched, slack, bunched or parted. Unless it has parted,
  it's slack within its free play, both ends included, and stretched or bunched beyond that. Neighbors
  touch only when their coupling is bunched.
- *Proved.* Only a stretched coupling pulls, and only a bunched one pushes. A vehicle feels nothing
  across a slack or parted one, whatever its other coupling is doing. Past its free play a coupling is
  a spring of half a newton a millimeter, whose light damping only ever resists the motion.
- *Proved.* A coupling holds up to 6 N, and tears in the step that would take it over that, even in a
  train that nobody has touched. It latches again in the step that brings it back to the middle of its
  play, and no coupling is pulling when it latches.
- *Tested.* A new train is whole, and one nudge doesn't part a standing train in the next three seconds,
  with or without brakes. The hardest such pull that has been found is 5.37 N. A nudge may part a train
  that's moving, or that has been strained against its brakes. Snatch is a fixed blow, which now and
  then parts nothing.

### Uncoupling

Uncouple lifts the pin of the coupling just ahead of the chosen wagon. It works standing or moving,
and in as many places as you like.

- *Proved.* Uncoupling changes no vehicle's place or speed and no other coupling, nor the track, the
  loads, the lever, the throttle, the air or the recorder. The coupling is then parted, except while
  the two parts press on each other, when it's bunched. It can't pull or tear until it has coupled up.
  No step of the train's motion uncouples a wagon.
- *Proved.* Once it has been drawn clear, which is over 10 mm past its free play, it latches as a torn
  coupling does. Until then, a rattle or a nudge doesn't couple it up. Only a new push does, from the
  engine or a hand, that closes up its parted halves. A push that was going on when you uncoupled isn't
  new, and a coupling that was bunched then has to part first.
- *Proved.* The engine or a hand is pushing at a coupling just when it's driving toward it, and no
  coupling between them is torn or drawn clear as the step begins. That Uncouple is told of the
  throttle and the hand is only tested.
- *Tested.* The engine can draw the front away, whether the train was standing, leaning, running,
  backing or braking. But parts that draw clear and run together couple up, even just after Uncouple,
  as they may while the air is still on its way down a moving train.
- *Tested.* Uncouple is disabled for the engine, and for a wagon that's already parted or uncoupled. It
  ends no pause, and changes no other control.

### Brakes

- *Proved.* A brake acts on its own vehicle alone, and never sets it moving, speeds it up or turns it
  round. Until the vehicle stands, it resists with its full force, whatever the load, apart from
  rounding. Off the buffer stops, a standing vehicle stays still until the other forces overcome its
  brake and friction.
- *Proved.* The engine's brake, of 1 N, is on just when the lever is at Engine or Train. A wagon has its
  handbrake on, of 0.3 N, as soon as that's set. Otherwise it has its air brake on, of 0.1 N, just when
  the air has reached it. The train feels just those brakes, and time never moves the lever or a handbrake.
- *Partly proved.* A wagon's air brake will be on in 50 ms of the railway's time just if the coupling
  ahead is torn or uncoupled now, or the air has reached the wagon ahead, or it's wagon 1 and the lever
  is at Train. So the air goes past a handbrake, a release travels too, and a break in the train brakes
  the wagons behind it, whatever the lever says. It's proved that the pipe queues each change for 50 ms
  and loses none. That a wagon's brake follows the front of that queue is only tested.
- *Proved.* A new railway has its lever at Off and no air on its way, and is eased onto the hills with
  its handbrakes on. Setting a handbrake changes no other, and nothing of the train, the air or the lever.
- *Tested.* Trains stop, stall, hang on a hill without creeping, and brake themselves on parting.
- *Tested.* The lever and the throttle don't change each other, and no brake's control ends a pause.
  The engine has no handbrake. Release all handbrakes leaves those of wagons that have been cut off.

### The track and the make-up of the train

- *Proved.* A post goes to the height that it's given, and is never more than 350 mm above or below its
  neighbor. The others move only as far as they must. Between two posts the track never slopes against
  them, and it's level if they are.
- *Tested.* A knob follows a pointer. The up and down keys move its post by 50 mm, and left and right
  by 10. A finger that's nearer to a wagon never bends the track, and one on a knob does, on the
  steepest hills and on screens from 320 px wide.
- *Tested.* A train has 1 to 60 wagons, four kinds of load and 0 to 16 mm of free play. Wagons that you
  cut off come back with their loads and handbrakes, until you open another railway, reload, or use the
  browser's Back or Forward.
- *Tested.* A mouse can sweep over the wagons' tiles to load them, and a finger loads one with a tap.
  Scrolling or zooming never changes a load, with up to three fingers or a held mouse on the tiles.
- *Tested.* Reset stands the train back at its start, and so does a new length or free play. It's then
  whole, with its lever at Off and its air brakes released, and its handbrakes stay set.
- *Tested.* A scene replaces the track and the train, and only Breakaway parts its train. Braking runs
  its train for four seconds unseen, and opens as the lever goes to Train.

### The pictures and the controls

- *Tested.* Both pictures, the chart and the tally show each coupling in its state, and each brake
  that's on is marked. They're compared with a second railway in four scenes. The marks' shapes are
  measured in Chromium, but their colors are read from the style sheets.
- *Tested.* Once the close-up has caught up with the chosen wagon, that wagon is inside the picture on
  any track. So are its couplings' words, unless the wagon ahead has parted from it and gone.
- *Tested.* Each row of the chart is a coupling. Each 20 ms of it has the ink of its strongest force,
  red for a pull and blue for a push, and a thin dark line if the wagon of that number was braked in any
  part of it.
- *Proved.* The recorder's hardest pull and push are the greatest that it has been shown. It notes a
  tear just when it has been shown a torn coupling, and never for an uncoupled one. That the chart's
  Hardest pull therefore keeps its figure after Uncouple is only tested.
- *Tested.* The caption tells of the couplings that have parted, and of those that are uncoupled but
  still bunched, with the place of one or the count of several. It keeps its height from 320 px wide.
- *Tested.* Hold Z or C to drag the chosen wagon, and X to hold it back. V, B and N move the brake lever,
  H works the handbrake, and U uncouples.
- *Tested.* Apart from the faults below, dragging, the buttons and the keys do what the page says, and a
  drag that's interrupted lets go. Slow helps you to follow a jolt, and Sound plays most bangs.

### The address and the browser's Back

- *Tested.* The address keeps the track, the loads, the handbrakes and the free play. Nothing else is
  saved, not even an uncoupling. A reload stands the same train back at its start, and Copy link shares it.
- *Tested.* A link whose track is too steep is eased to fit, and a capital letter in its loads is a wagon
  with its handbrake set.
- *Tested.* Back and Forward undo and redo a step, and stand the train back at its start. A step is a
  scene, a change, a sweep over the tiles, or a run of key presses on one knob or slider. Changes of
  load from the keyboard can run together, which is a fault below.
- *Tested.* A drag of a knob or a slider is one step, together with any other change that's made before
  the last finger leaves them.

## Known faults

- Undoing any change with Back loses the wagons that were cut off, with their loads and handbrakes.
- The word "parted" goes with the wagon ahead, so it can leave the close-up of the wagon that you
  uncoupled.
- While a knob has the focus, Alt+Left lowers its post by 10 mm, and doesn't go Back.
- Tapping a second drag key lets go of the wagon, though the first key is still held.
- From the keyboard, one Back can undo several changes of load, such as tile 1 and then Load all.
- Scrolling the page with a finger that began on a wagon in the close-up can end a pause.
- Some hard bangs are silent, such as the snatch that opens Breakaway, or an uncoupled wagon's hitting
  the one ahead, which has no burst drawn either.
- A scroll that begins on a slider may move it, and so change the train's length or free play, though
  Back undoes that.
- On a narrow screen's steep slope, a finger or a mouse may take the wagon next to the one that it's on.

## The code

| In site/src | Files |
|-|-|
| The rules, with no vars or views | coupling, track, vehicle, train (whose parts are motion and latches), pipe, recorder, railway, scenes, link |
| Geometry | rail, camera, grip, plan |
| State | session, layouts, address, history, frames, playback, holding, gaze, screen, keys, sound, sharing |
| Views | app, caption, closeup, scenery, stock, overview, posts, picking, mark, band, chart, toolbar, yard, guide |

Start with session.stet, which has the railway that's on the page. The tests are filed by subject, and
share helpers.tests. Those in brakes.tests, uncoupling.tests and energy.tests run whole trains with no
page, and lever.tests, handbrakes.tests and uncouple_button.tests work those controls on the page.

The page uses Stet's look, icons, toasts and shortcuts. It leaves out these parts:

- It doesn't use extra/zoomable or extra/gestures, since a drag here pulls a wagon and doesn't pan the
  picture. The close-up follows the chosen wagon by itself.
- It doesn't use extra/panes, since each drawing keeps its own shape and there's nothing to resize.
- It has no tooltips, since the controls are labeled in words.
