# Reviews

## 2027-01-09, at 4032d50

I played the built page in Chromium by mouse, keys and emulated touch, at a dozen sizes of window.
That took in Move ball, the editor, links with Back and Forward, two tabs, a page brought back from
the browser's cache, full storage, damaged saves, and 30 holes of 16 pieces. I also swept putts over
made slopes and posts, and from places beside the rails of all nine holes.

I found four bugs, all on made holes. I found no way to change the round by moving the ball.

A putt is a line and a strength in m/s. A piece is given by its center, and then its width and height.

### Bugs, worst first

**1. Undoing a typed number with Ctrl+Z loses the par.**

- Input: on a blank hole, (0°, 4.1) earns par 1. Press Edit, type 2 over the tee's X, and press Enter.
  Press Ctrl+Z straight away, and then Play.
- Right: the tee is at 1 again, with par 1. The help gives that key as "Undo an edit", and README.md
  says that each typed number is a step to undo, and that Undo brings a par back with its layout.
- Seen: the field goes back to 1, but the tee stays at 2 until the focus leaves the field. Then the
  layout is the old one, with no par, no Show me and no Copy link. The Undo button now moves the tee
  to 2 again, and only a second press finds the par. After a reload it's gone for good. If the number
  was changed with the field's arrow keys, Ctrl+Z does nothing.

**2. A ball that has stopped on a slope holds up play for the rest of 30 seconds.**

- Input: on a blank hole, make a valley from two slopes of 2.0 by 5.0 that pull at 2.0. One is at
  (4.0, 2.5) toward 0°, and the other at (6.0, 2.5) toward 180°. Putt (0°, 2.5).
- Right: the shot ends when the ball settles, after about 8 seconds. README.md's limit of 30 seconds
  is for a ball that keeps going round the hole.
- Seen: the ball sits still and the strip reads 0.0 m/s, but the caddie says "Rolling…" until 30
  seconds are up. Putt and Move ball are dimmed all that time, and Restart would drop the try. It
  happened on all 32 putts that I tried at 2.1 to 2.8 m/s and within 10° of that line.
- One slope can do it too. With one at (5.0, 2.5), 2.0 by 5.0, pulling toward 180° at 1.0,
  (-10°, 2.5) reads 0.0 m/s from 2 seconds until 30.

**3. A slope of 0.9 m/s² cancels all of the turf's drag, which is 1.0.**

- Input: on a blank hole, add a slope at (5.0, 2.5), 10.0 by 5.0, pulling toward 0° at 0.9. Putt
  (0°, 0.3).
- Right: the ball loses 0.1 m/s each second, and stops after 0.45 m. With a pull of 0.8 it stops after
  0.2 m, as it should.
- Seen: it never slows. It rolls 7.8 m in 26 seconds for a hole in one, which becomes the par. Other
  odd pulls are wrong by a step too: straight downhill, 0.5 plays as 0.6 and 0.7 as 0.8, and straight
  uphill, 0.7 plays as 0.6 and 0.9 as 0.8.

Whoever fixes 2 or 3 should know that pars and links are checked by playing their putts again, and
that the owner wants links that have been sent to go on opening.

**4. Play misses its click after a number is typed.**

- Input: in a window over 1200 wide, edit a hole that has a par. Type 2 over the tee's X, and click
  Play without pressing Enter.
- Right: the hole is played from the new tee. README.md says that one press switches to playing, and
  it does at 1024 wide and on a phone.
- Seen: the edit is made, Play jumps about 170 pixels to the right while it's pressed, and the editor
  stays open. A second click works.

### Gaps for the owner to decide

- **The ball can squeeze through a gap that's narrower than itself.** Only its center is proved to
  stay out of posts. On a blank hole, posts at (4.0, 2.2) and (4.0, 2.8) are 12 cm apart, and the ball
  is 15 cm wide. (0°, 5.0) bounces back, but (0°, 5.5) goes through, so such a wall has a short cut.
- **A moved ball's first putt can be stopped dead by a rail.** README.md says that this takes many
  putts. In practice on hole 7, move the ball to (0.75, 1.75), and (-34°, 3.0) rolls 0.0 m, where
  (-30°, 3.0) rolls 4.5 m. It was about 1 in 3,000 hard putts from places that touch a rail.
- **A cup in custard can be played, but never holed.** The ball sinks under 2.0 m/s and only drops
  under 1.6. The maker is still told to hole out for a par, and isn't told why they can't.
- **Renaming a hole in another tab doesn't end a try or forget a moved ball,** though README.md says
  that an edit does. Changing its layout does. This seems the kinder behavior.
- **A saved lie that's exactly on a rail's edge is accepted,** though README.md says that a lie which
  no play could reach starts afresh. From (0.3, 2.5) on hole 8, a putt at the cup costs a stroke and
  rolls 0.0 m. It takes a save that's been edited by hand.

## 2027-01-09, a second look, at 8358606

I looked where the review above didn't: at the nine holes and the round, and at what a browser or a
device can do to the page. In Chromium I tried double clicks, long presses, a pen, phones with touch
turned on, a graphics reset, blocked storage, odd names and numbers, and keys behind dialogs.

I found four more bugs, and none of them needs a made hole. Touch was emulated, and no real phone or
other browser was tried. The four bugs above weren't tried again, since no code has changed.

These turned up nothing:

- About 5,000 random clicks, keys, drags, reloads and links, across two tabs. Nothing panicked, and
  no stroke came off the card but for a new round.
- Every putt from all nine tees, and 70,000 second putts from lies that touch a rail. None was stopped
  dead, and no putt from a tee took over 7 seconds.
- A sinking on a made hole with 15 large pieces, which held the page up for only 0.3 seconds.

### Bugs, worst first

**1. A double click on Putt can cost four strokes in the round.**

- Input: with nothing saved, on hole 2, (-16°, 2.8) stops on the blue gel. Set (-16°, 3.0), and
  double-click Putt, with 150 ms between the presses.
- Right: one putt and one penalty, for 3 strokes and 1 sunk. SPEC.md gives a sinking exactly one
  penalty, and README.md says that no stroke is counted twice. A double click on hole 1's tee, at
  (-3°, 2.5), does count once.
- Seen: 5 strokes and 2 sunk, which are saved, and which only a new round can take back. The second
  putt is struck before the first ball has been shown back on its lie, so it looks like one sinking.

**2. A finger that rests on the green before it pulls back can't putt.**

- Input: at 390 by 800, on hole 1, touch the middle of the green and keep still for a second. Then
  drag 120 pixels down, and let go. Use the touch emulation of DevTools' device mode
  (`Emulation.setEmitTouchEventsForMouse`), which makes a long press of that. Touches that are sent by
  `Input.dispatchTouchEvent` don't show it.
- Right: the ball is struck, as it is after a rest of 0.6 seconds. The page says "Drag back anywhere,
  and let go", and a player may well pause to think with a finger down.
- Seen: after a rest of 0.8 seconds or more, nothing is struck, the aim is as it was, and nothing says
  why. In the editor, a post that's held for that long and then dragged stays where it was.

**3. The course vanishes when the browser's graphics are reset.**

- Input: open hole 1 in a Chromium that draws canvases on the GPU, and restart its GPU process, as a
  driver reset would. I used `--use-angle=swiftshader --ignore-gpu-blocklist
  --enable-gpu-rasterization --enable-unsafe-swiftshader`, and sent `Browser.crashGpuProcess`.
- Right: the green is drawn again once the browser has restored its canvases, as the strip is.
- Seen: the turf, rails, pool and cup are gone, and the flag and the shot float on the page's dark
  background. Putts still count. Neither a putt nor Restart brings the green back, but going to
  another hole does.

**4. On a touch screen, the foot of the strip is cut off.**

- Input: open the page at 800 by 390, or at 360 by 640, as a phone with touch turned on.
- Right: README.md says that the whole green and the whole strip are in view together, on a phone
  that's held either way. They are at those sizes with a mouse.
- Seen: the strip runs 7 pixels past the foot of the screen at all four sideways sizes that I tried,
  which cuts its distances in half. At 360 by 640, 360 by 700 and 320 by 568 it runs 13 past, which
  hides them. The player has to scroll to read them. Upright phones from 375 wide are fine.

### Gaps for the owner to decide

- **One Undo too many loses an edit and its par for good,** since there's no Redo. On a blank hole,
  add a post and move it to (5.0, 1.0). (0°, 4.1) earns par 1. Press Edit, and then Ctrl+Z: the post
  goes back and the par is gone. Ctrl+Shift+Z and Ctrl+Y do nothing, so the par has to be earned again.
- **The strip hints at how a rolling putt will end,** though README.md says that the page doesn't give
  that away. On hole 1, aim (-37°, 4.1), and the strip ends at a rail. The moment that it's struck,
  the strip shows the ground after the bank, with the cup on it. It's a hole in one.
- **"That link isn't a playable hole" outlasts the link.** Open a link with its last three characters
  cut off, and then the whole link in the same tab. The hole opens, but the message stays until it's
  dismissed.
