# Reviews

Bugs 1, 3, 6, 7 and 8 have been fixed, and bugs 2, 4, 5 and 9 to 12 are open. The owner has settled the
three questions as the page behaved, and README.md has those rules.

## 2027-01-09, at 084cbcc

I played the served page in Chromium with real keys and a mouse: uncoupling standing, moving, leaning
and in all 60 places, drags that leave the picture, forty snatches in a row, Back and reload, damaged
links, and widths from 320 px. Outside the page, I ran 150 random railways through 6,000 random
actions, uncoupled each wagon of each scene at three moments, and searched about 13,000 layouts for a
standing train that one nudge parts. Nothing panicked, no proved rule that I tried was broken, and no
nudge parted a train. The hardest pulled with 5.37 N, a little over the README's "under 5.3 N". I didn't
try touch or sound.

### Bugs, worst first

**1. An engine that's backing far away decides whether other wagons couple up.** Open
`?railway=0.0.0.0.0.0.0.0.0.0.0-cccccccccc-14-7500-even`. Uncouple wagon 1, and run Ahead for 8 s, so
that the engine is about 2 m from its wagons. Then try either of these.

- Put the throttle to Back, uncouple wagon 6, and hold Z for a second, which pushes it into wagon 5.
  - *Right:* they couple up, as they do with the throttle at Off. The README says that pushing parted
    halves together by hand couples them, "unless that push was already going on", and nothing was
    pushing these.
  - *Seen:* they stay parted, under a caption that says "Push it together to couple up". Nor does the
    engine couple them, if you leave out Z and let it arrive and push wagon 5 into wagon 6. It then
    pushes the whole train, and Ahead leaves wagons 6 to 10 behind.
- Uncouple wagon 6, put the throttle to Back, and Nudge wagon 6 left.
  - *Right:* they stay parted, as they do with the throttle at Off. The README says that "their own
    jostling doesn't couple them up", and the engine is touching nothing.
  - *Seen:* they couple up, with the engine still over 1.5 m away.

**2. Undoing any change loses the wagons that were cut off.** Open
`?railway=0.0.0.0.0.0.0.0.0.0.0-ttoeEotTee-14-7500-even`. Slide Wagons down to 4, press Handbrake,
undo that with the browser's Back, and slide Wagons up to 10.

- *Right:* the loads are `ttoeEotTee` again. The README says that cut-off wagons "come back with their
  loads and handbrakes, until you open another railway or reload", and this only undid a handbrake.
- *Seen:* `ttoecccccc`. Six loads and two handbrakes are gone, with no warning. Going Back to before
  the cut still finds them, but undoes all that was done since.

**3. Nothing shows that a bunched coupling is uncoupled, if the train has parted anywhere else.** Open
`?railway=0.0.0.100.400.700.1000.1000.1000.1000.1000-CCcccccccc-10-4500-even`. Uncouple wagon 1, run
Ahead for 2 s, and uncouple wagon 5.

- *Right:* the caption tells of both. The README says of a bunched one that "the caption says that
  it's uncoupled".
- *Seen:* it still says only "The train has parted behind the engine." The marks, the brakes and the
  tally are unchanged too. The one sign is that Uncouple is disabled while wagon 5 is chosen.

**4. The close-up loses the word "parted" for the wagon that was just uncoupled.** Play the ticket's
first case: on the hanging train, uncouple wagon 9 and wait 3 s.

- *Right:* "parted" is by wagon 9, which is still chosen. The README says that the chosen wagon "and
  its couplings' words are inside the picture".
- *Seen:* the word leaves with wagon 8, and ends up over 800 px outside the picture. Wagon 9 has only a
  bare pin.

**5. The browser's Back key bends the track.** On any railway, give a post's knob the focus, raise it
with Up, and press Alt+Left to undo that.

- *Right:* the key is left to the browser, whose Back undoes the change, as the README says.
- *Seen:* the page cancels the key and lowers the post by 10 mm, so one that went from 0 to 50 is at
  40. With the focus elsewhere it leaves the key alone.

### For the owner to decide

The README names each of these, so they look deliberate.

- **Should a push couple up a bunched coupling?** Open Braking, wait 4 s, uncouple wagon 6, and put
  the lever to Off and the throttle to Back. Six seconds later it's still uncoupled and shown as
  bunched, and the engine is pushing against the brakes of wagons 6 to 30. The front has to be drawn
  away first. The ticket says that such a coupling is "parted like any other".
- **Should a nudge couple up?** On the level, uncouple a wagon and Nudge it left. It hits the wagon
  ahead and stays parted, though the page's guide says that a parted coupling "latches again when its
  two halves meet".
- **May Uncouple undo itself on a moving train?** Half a second into Braking, uncouple wagon 18, 19 or
  20, and touch nothing. It's coupled again within 3 s. So is wagon 28 or 46 at the start of Over the
  hills. In all, that was 8 of 816 uncouplings.

## 2027-01-09, a second look, at af19171

The code is as it was for the review above, so I looked where that didn't. I played the built page in
Chromium with emulated touch, using one finger and two, and with keys that overlap. I counted the
sound's clanks and measured their level, but didn't listen, and I had no real phone.

These showed nothing wrong: 168 random actions followed by a reload and Back all the way, the caption's
height at 31 widths, dark mode, reduced motion, and sixty wagons played for over two minutes. Outside
the page, I ran each scene for four minutes, and drove it each way by the throttle and by a key's drag.
Nothing panicked.

### Bugs, worst first

"A phone" is a touch screen 390 px wide.

**6. Two fingers on two knobs flood Back, and can push the player's railway out of it.** On a touch
screen 820 px wide, open `?railway=0.0.0.0.0.0.0.0.0.0.0-toetoetoetoetoetoetoetoetoetoe-14-7500-even`,
press Handbrake, and open Heavy tail. Put a finger on each of knobs 3 and 9, and slide both up 40 px
in two seconds.

- *Right:* that's a step or two of Back, as one finger's drag is one, and Back then reaches the
  player's own railway. The README says that Back "undoes a change or a scene".
- *Seen:* each small move is a step of its own. The history went from 4 entries to Chromium's limit of
  50, and the player's railway was no longer in it. Nothing else saves it. The number varies: straight
  after another drag, the same move made 11 steps.

**7. Pinching to zoom on the wagons' tiles changes their loads.** On a phone, open the page, scroll to
the tiles, put one finger on tile 14 and another on tile 47, and spread them.

- *Right:* the page zooms, and no load changes. The README says that "a mouse can sweep over the
  wagons' tiles, and a finger on them scrolls the page".
- *Seen:* it zooms, and wagons 14 to 47 all become coal, in the address too. That was 7 of 8 pinches,
  on this train and another. Back undoes it, but stands the train at its start.

**8. On a phone, dragging a wagon on a steep slope bends the track instead.** Open the hanging train,
`?railway=0.0.0.100.400.700.1000.1000.1000.1000.1000-ccccccccCC-10-4500-even`. On the whole line, put
a finger on the very middle of wagon 6, 7, 8 or 9, and draw it downhill, 25 px left and 20 px down.

- *Right:* the wagon is dragged, as it is by a mouse at the same spot and width. The README says "Drag
  any wagon, in the close-up or on the whole line".
- *Seen:* no wagon is picked up. Post 6 drops from 700 to 474 mm, and takes post 7 down to 824.

**9. Tapping a second drag key lets go of the one that's still held.** Open
`?railway=0.0.0.100.400.700.1000.1000.1000.1000.1000-ccc-10-4500-even`, press R, and at once hold X.
Keep it down, and tap C.

- *Right:* X holds the wagon again once C is up. The page's list of keys says "Hold the wagon back,
  while held".
- *Seen:* the train runs away with X still down, by 458 mm in 3 s. Without the tap it moves 16 mm.

**10. With the keyboard, one Back undoes several changes of load.** Open
`?railway=0.0.0.0.0.0.0.0.0.0.0-toetoetoetoe-14-7500-even`. Using Enter and no mouse, press tile 1,
and a second later Load all. Go Back.

- *Right:* the loads are `coetoetoetoe`, since Back undoes a change, as it does with a mouse.
- *Seen:* `toetoetoetoe`. Load all with coal and then with oil is also one step.

**11. Scrolling the page with a finger can end a pause.** On a phone, open the page and press Pause.
Swipe up from wagon 4 in the close-up, by 100 px with a drift of 20 px to the right.

- *Right:* the page scrolls and stays paused, as it does with a drift of 10 px.
- *Seen:* it scrolls, and the train starts running. The Pause button is how a player who has asked for
  less motion keeps it still.

**12. Some hard bangs are silent.** Turn Sound on. The README says that it lets you hear a jolt, and
the page says that "a bang is a pin reaching the end of its link".

- Open Breakaway.
  - *Right:* the snatch clanks, as it does if you Reset that scene and press Snatch.
  - *Seen:* its burst is drawn, but nothing sounds, in three tries of three.
- Open `?railway=0.0.0.0.0.0.0.0.0.0.0-c-14-7500-even`, turn Sound on, press Uncouple, and Nudge left.
  - *Right:* a clank and a burst as the wagon hits the engine, as there are without Uncouple.
  - *Seen:* neither, though Hardest push gives the same 3.9 N.
