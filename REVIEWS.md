# Reviews

## 2027-01-09, at 4032d50

I played the built page in Chromium by mouse, keys and emulated touch, at a dozen sizes of window.
That took in Move ball, the editor, links with Back and Forward, two tabs, a page brought back from
the browser's cache, full storage, damaged saves, and 30 holes of 16 pieces. I also swept putts over
made slopes and posts, and from places beside the rails of all nine holes.

I found four bugs, all on made holes. I found no way to change the round by moving the ball.

A putt is a line and a strength in m/s. A piece is given by its center, and then its width and height.

### Bugs, worst first

**1. Undoing a typed number with Ctrl+Z loses the par.**

- Input: on a blank hole, (0°, 4.1) earns par 1. Press Edit, type 2 over the tee's X, and press Enter.
  Press Ctrl+Z straight away, and then Play.
- Right: the tee is at 1 again, with par 1. The help gives that key as "Undo an edit", and README.md
  says that each typed number is a step to undo, and that Undo brings a par back with its layout.
- Seen: the field goes back to 1, but the tee stays at 2 until the focus leaves the field. Then the
  layout is the old one, with no par, no Show me and no Copy link. The Undo button now moves the tee
  to 2 again, and only a second press finds the par. After a reload it's gone for good. If the number
  was changed with the field's arrow keys, Ctrl+Z does nothing.

**2. A ball that has stopped on a slope holds up play for the rest of 30 seconds.**

- Input: on a blank hole, make a valley from two slopes of 2.0 by 5.0 that pull at 2.0. One is at
  (4.0, 2.5) toward 0°, and the other at (6.0, 2.5) toward 180°. Putt (0°, 2.5).
- Right: the shot ends when the ball settles, after about 8 seconds. README.md's limit of 30 seconds
  is for a ball that keeps going round the hole.
- Seen: the ball sits still and the strip reads 0.0 m/s, but the caddie says "Rolling…" until 30
  seconds are up. Putt and Move ball are dimmed all that time, and Restart would drop the try. It
  happened on all 32 putts that I tried at 2.1 to 2.8 m/s and within 10° of that line.
- One slope can do it too. With one at (5.0, 2.5), 2.0 by 5.0, pulling toward 180° at 1.0,
  (-10°, 2.5) reads 0.0 m/s from 2 seconds until 30.

**3. A slope of 0.9 m/s² cancels all of the turf's drag, which is 1.0.**

- Input: on a blank hole, add a slope at (5.0, 2.5), 10.0 by 5.0, pulling toward 0° at 0.9. Putt
  (0°, 0.3).
- Right: the ball loses 0.1 m/s each second, and stops after 0.45 m. With a pull of 0.8 it stops after
  0.2 m, as it should.
- Seen: it never slows. It rolls 7.8 m in 26 seconds for a hole in one, which becomes the par. Other
  odd pulls are wrong by a step too: straight downhill, 0.5 plays as 0.6 and 0.7 as 0.8, and straight
  uphill, 0.7 plays as 0.6 and 0.9 as 0.8.

Whoever fixes 2 or 3 should know that pars and links are checked by playing their putts again, and
that the owner wants links that have been sent to go on opening.

**4. Play misses its click after a number is typed.**

- Input: in a window over 1200 wide, edit a hole that has a par. Type 2 over the tee's X, and click
  Play without pressing Enter.
- Right: the hole is played from the new tee. README.md says that one press switches to playing, and
  it does at 1024 wide and on a phone.
- Seen: the edit is made, Play jumps about 170 pixels to the right while it's pressed, and the editor
  stays open. A second click works.

### Gaps for the owner to decide

- **The ball can squeeze through a gap that's narrower than itself.** Only its center is proved to
  stay out of posts. On a blank hole, posts at (4.0, 2.2) and (4.0, 2.8) are 12 cm apart, and the ball
  is 15 cm wide. (0°, 5.0) bounces back, but (0°, 5.5) goes through, so such a wall has a short cut.
- **A moved ball's first putt can be stopped dead by a rail.** README.md says that this takes many
  putts. In practice on hole 7, move the ball to (0.75, 1.75), and (-34°, 3.0) rolls 0.0 m, where
  (-30°, 3.0) rolls 4.5 m. It was about 1 in 3,000 hard putts from places that touch a rail.
- **A cup in custard can be played, but never holed.** The ball sinks under 2.0 m/s and only drops
  under 1.6. The maker is still told to hole out for a par, and isn't told why they can't.
- **Renaming a hole in another tab doesn't end a try or forget a moved ball,** though README.md says
  that an edit does. Changing its layout does. This seems the kinder behavior.
- **A saved lie that's exactly on a rail's edge is accepted,** though README.md says that a lie which
  no play could reach starts afresh. From (0.3, 2.5) on hole 8, a putt at the cup costs a stroke and
  rolls 0.0 m. It takes a save that's been edited by hand.
