# Party for Time Travelers

The invitations went out after the party, so every guest came by time machine, most of them more
than once. Pan through the rooms and hours of the evening, and work out the order in which each
guest lived it. There are fifty parties, from a tea party to bedlam and then the Reunions.

It's a web page of HTML and SVG, written in Stet. Stet's pages are experimental, and this one has
only been tried in Chromium.

    stet run --watch    # serves the page, and needs Node 22.15 or later
    stet prove          # proves the claims
    stet test           # runs the tests, some of them in Chromium, in ten to fifteen minutes
    stet test --scripts # also looks at the page in high contrast, and needs Python 3.10 or later

## How to play

- **Look around.** Drag the house sideways and the clock back and forth, or do both at once on the
  chart. The keys are A and D for the rooms, and J, K and L for the clock. On a narrow screen the
  chart is right under the house, so an upright phone shows both. One on its side is too short.
  Scrolling the page does nothing else, even from the house or the clock. So a swipe, by finger or
  trackpad, drags only once it has gone over 16 pixels sideways, and further that way than up or down.
- **Follow someone.** Click a guest, or press Watch on one of their visits. The album has a photo
  of how each visit starts, and gains one of how it ends once you've seen that. Point at a photo,
  or Tab to it, to have it described.
- **Put the visits in order,** youngest first. Stains and haircuts last, and hats come and go. Drag
  a card, or press Space on its handle, use the arrow keys, and press Space again.
- **Check the order.** A wrong one counts as a paradox, and you're told why it's impossible. The
  right one lets you live the night as that guest, jumps and all.
- **Go on.** "Next guest" brings the new guest's tab and first card onto the screen, and leaves the
  page still if they're there. That, "On to party" or any other tap may put Check under your finger.
  So for a second after a tap or a click, another within 48 pixels of it doesn't count as a Check,
  unless the first was on the cards or on Check itself. The keys always count.

Each guest has a tab, which is ticked once they're solved. All of the tabs show whole from 320 pixels
up, on two rows if need be. On a phone, only the chosen one has its name.

From party 7 on, fuses blow, and only a guest's eyes and letter show in a dark room. An arrival or a
departure there can't be matched by sight, so you have to reason it out. Its card still says whether
the guest jumps or goes home, as in "Jumps after 8:06", where that's when they were last seen.
Such a photo has a dark edge on the side where it may have missed a change. In high contrast, photos
keep their colors and that edge inside a frame, and the chart's labels take the color of the text.

Your progress is saved in the browser. An address that ends in `?party=12` opens that party.

## Captions

- **A guest jokes about a younger or older self** only once the two have shared a lit room in that
  visit, and in words that stay true after they part: "I saw my younger self." The joke is left out
  unless it can stay up for twelve minutes of the clock, which is a second and a half.
- **Watch never tells what was done in the dark.** A solved guest knows their own night, so living it
  shows their own deeds and their thoughts on them, lit or not. It tells of nobody else's.
- **A guest is "back in the light"** only if they were lit earlier in that visit, before the dark.
  One who wasn't is "in the light at last".

## Candles

From party 7 on, the dining room's lights go out at 9:30 for the birthday candles, and come back at
9:50. Its notice then reads "Make a wish!", and the chart has a small flame in those dark minutes.

- **The candles light only the cake.** In every other way the room is dark just as when a fuse blows,
  so they show nothing of a guest that a fuse would hide. They burn for just those twenty minutes.
- **They change nothing but the light.** Every link opens the same fuses, guests, letters, answers
  and meetings as before there were candles, and on the same scene. Saved albums keep their orders,
  ticks and stars. A photo from those minutes is now of the guest's first or last one in the light.
  So a wrong order that was saved may be blamed on another jump, whose photo Check then gives.
- **A party does without** if its dining room's fuse is out in any of those minutes, or if the dark
  would break one of the rules below. In party 27, Mabel's photos would fit a second order, and in
  parties 42, 46 and 50 a meeting would be in the dark.
- **So twenty parties have candles:** 7, 8, 10 to 14, 16 to 21, 29, 31, 32, 35, 43, 44 and 47. The
  others are as they always were, down to the tiny flames that are drawn on their cake all evening.

## Meetings

Parties 41 to 50 are Reunions, where the photos aren't enough. Each has blackouts, four guests who
come three to six times, and both kinds of meeting. Parties 1 to 40 have no meetings and say nothing
of them. How to play and the list of parties are the same everywhere, so those do mention them.

- **In a meeting,** two copies stand side by side in one lit room for at least twelve minutes, in
  the middle of their visits, with speech bubbles. Nobody's look changes, and no copy is in two at
  once. Copies who stand together without bubbles haven't met.
- **Two copies of one guest:** the younger says "Is that me?" and the older "I remember this."
- **Two different guests:** each says "Hello!" if it's the first time in their own night that they've
  met any copy of the other, and otherwise "You again!" Every Reunion has a meeting with one of each.
- **They're clues.** In every Reunion, at least two guests' photos allow more than one order, and
  their meetings leave just the true one. Each kind is needed for that in all ten.
- **A meeting is found** when both copies are in view during it, which watching either visit always
  brings about, or when either guest is solved. Opening a party finds none. Found meetings are
  saved, and starting over forgets them.
- **Until it's found,** the album only counts it, and the chart shows only the usual paths. Then it's
  marked on the chart, and listed by the clock on the page of each guest in it. Pressing it takes
  the house and the clock there. On another guest's chart, its ring is faint.
- **Check judges the photos first.** If they allow the order and the meetings don't, that's a paradox
  too. It blames the first meeting, living the cards from left to right, where the guest remembers
  what hasn't happened yet. It names that visit and the one where it first happens, which is where
  they say "Is that me?" or "Hello!" That finds those one or two meetings, and no photo.
- **Living the night** shows each meeting with its words, and one with oneself from both sides.

## Rules and limits that the owner has settled

- A guest's true order is never the clock's, so no album starts solved. So Pip, who comes twice in
  parties 1 and 2, is B and then A.
- The answer isn't kept from someone who opens the browser's storage. The album numbers visits as
  they were lived, so it can be read or forged.
- The second photo is taken up to ten minutes before the departure, once the guest's look is final.
  Some parties open with one taken.
- The chart and the letters show where each copy stands, even in a dark room.
- A phone shows little more than a room, so party 1 opens there on two aunts, and not three.

## The rules, and what's proved

The planner makes up each guest's night at random. `Life.of` checks every one and throws away any
that breaks a rule, and there's no other way to get a guest into a party. These are proved of every
night that passes that check:

1. **Every departure by time machine pairs with exactly one arrival in the same condition.** That's
   the same guest's next visit, with the same marks, hair and hat. A guest's first arrival comes
   from outside the evening. Their last visit ends on foot, so no departure is left over.
2. **Lasting marks never vanish along a guest's own timeline,** and hair never grows back.
3. **The visible clues settle a single order for each guest.** The true order fits the clues, and no
   other does. A visit's clues are only how the guest looked in their first and last minutes in the
   light, whether those were the very arrival and departure, whether they left by machine, and what
   they said to whom at its meetings.

`Party.of` checks meetings in the same way, and these are proved of every party:

4. **Whatever a guest says at a meeting is true of their own night,** and those are the very words
   that their order is judged by.
5. **A meeting can be seen.** For twelve minutes or more, after both have arrived and before either
   leaves, its copies stand side by side in one room, lit and unchanged. No copy is in two at once.

These are proved too:

- **Visits run forward.** A visit's stops are in time order, with just the time to walk between
  them. Every mishap, haircut and change of hat falls inside its visit, and a guest wears the hat
  that they last borrowed until they hang it up.
- **Checking is right, and says why.** It accepts the true order and no other, and never blames a
  jump that the guest really made. The reason that it gives against a jump is true of the two photos,
  and of the real departure and arrival even where the dark hid them. A paradox shows just when the
  cards are in a wrong order that has been checked. Checking takes no photo away, and a wrong order
  earns only the one that its paradox rests on.
- **Meetings are judged only after the photos.** If the photos allow a wrong order, Check blames the
  first time that the guest remembers something too soon, and that thing really does happen on a
  later card. This finds the one or two meetings involved, and earns no photo. No other wrong order
  finds a meeting.
- **The candles only add darkness.** They darken the dining room from 9:30 until 9:50, and leave the
  lights as they were at every other place and time. They're never added over a fuse, and adding them
  changes no visit, true order, meeting or fuse. Rules 1 to 5 hold in that dark. Which parties get
  candles, and that their glow shows nobody, is only tested.
- **A guest's page lists their found meetings and no others,** by the clock, and its total counts all
  of theirs. A meeting counts as found just when one of its guests is solved, or it has been saved on
  either one's page.
- **Watching skips no clue.** A visit that's played to its end, at any frame rate, passes through
  each of its meetings, and through a minute when its second photo can be taken. In any such minute,
  the guest is lit and looks just as the photo shows. That they're then in view, and that the photo
  or the meeting is saved, is only tested.
- **Living a night misses nothing.** Left to play at any frame rate, it starts at the guest's first
  arrival, goes through each minute in the order that they lived it, and ends only at their last.
- **Letters owe nothing to the true order.** Visits are ranked by the minute when they begin, and
  within a minute from left to right, whatever order they were lived in. Turning a rank into its
  letter is only tested.
- **A damaged album can't break the cards.** Whatever is read from a guest's saved page, each visit
  gets one card, a complete order is kept, and the guest is solved only in the true order. Reading
  the saved text is only tested.
- **A star means no paradoxes.** A party is solved just when all of its guests are, and has a star
  just when its pages also record no wrong order. Check records each wrong order once, however often
  it's pressed, and never records the right one.

All of these proofs have the same limits. They cover only the rules, in site/src/rules/, and take as
given where a guest is at each minute and whether that room is dark. None says that the planner finds
a party, that the clock keeps moving, that the code never stops with an error, or that the page gives
the rules the right values and draws their answers. Those are left to the tests.

## What's only tested

For all fifty parties:

- That the planner finds them. Each is checked again, minute by minute, against a separate plain
  version of the rules. In each, nobody stands on anyone else or borrows a hat that isn't on its peg.
- That pressing Watch earns each visit's second photo, on a narrow screen with slow frames. Both
  photos have the clue's marks, hair, hat and time, and match the guest in the house at that minute.
- That an unsolved guest's cards and chart, and the house, list visits by their letters and show no
  jumps, and that no album starts in the true order.
- That, as each blackout begins and ends, no noise, pose or peg shows what was done in the dark.
- That each guest's night plays to its end. In every minute of it, a copy whom they speak of is in
  the house and has shared a lit room with them, and the joke has its twelve minutes.
- That in every minute of every visit, Watch is right about the light and tells no deed from the dark.
- That just the twenty parties above have candles, that each of the others has its reason not to,
  and that the candles move no opening scene. In each of their minutes, no look, noise or peg shows
  in the dining room.

For all ten Reunions:

- That two guests need their meetings, even if their first visit is known, that both kinds are
  needed, and that some "Hello!" gets a "You again!" Every order of every guest is checked.
- That opening one finds no meeting, and that Watch finds each from either side, 320 pixels wide.
  At that width, no caption, button or other bubble covers a watched meeting's bubbles.
- That the planner's first draft is kept. The time was measured by hand: each opened in under half a
  second in Chromium, on a computer.

By samples:

- Where a guest is at each minute, and whether that room is dark.
- A paradox's words, and the number of paradoxes in a score.
- That Check judges the cards where they show, even if one is still lifted or a save was missed.
- That a guest's page of the album that can't be read costs only that page. If the album as a whole
  isn't JSON, it starts empty.
- The candles' glow, notice and flame on the chart, and that an album from before them still opens.
  That they look festive was judged by eye, from screenshots down to 320 pixels wide.
- That each guest's tab shows whole, at thirteen widths.
- Where "Next guest" scrolls to, and that a second tap isn't a Check while one that's meant is.
- High contrast, light and dark, as Chromium imitates it: the photos' edges and the chart's labels.
- That scrolling the page, by a finger or a trackpad, changes no caption, view or clock.
- The rest of what the page draws, says and saves, including two tabs at once.
- The mouse, the keys, and touch on the house, the clock, the chart and the cards. The fingers are
  Chromium's, and it hasn't been tried on a real phone.

Tests read which marks, hair and hat are drawn. Whether each is easy to make out was judged by eye,
from screenshots.

## The code

| In site/ | What it has |
|-|-|
| src/rules/ | The rules, with no vars or views. Start with life.stet, then clues.stet, meetings.stet and lines.stet |
| src/game.stet, playback.stet, camera.stet | The state: the party and its album, the clock, and the view |
| src/art/ | The drawings of the house and the guests |
| The rest of src/, and styles/ | The views, their words and their styles |

A party comes from its number. So a change to the planner, or to where things are in the house,
changes what links and saved albums mean. A test notices any change to a party's blackouts, guests,
looks, stops, deeds or meetings. A good Reunion is rare, so planner.stet lists a stream of random
numbers for each. To find another, try streams until one's first `draft` is worth attending.

The page uses Stet's look, icons, extra/sortable, extra/gestures, and the dialog, tabs, tooltips and
shortcuts widgets. It leaves out extra/zoomable, which starts from the whole picture and zooms in,
where this house is a strip of fixed height with a camera that follows the guests. It leaves out
toasts too, since a paradox has to stay beside its cards until they're moved.
