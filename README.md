# Party for Time Travelers

This is a puzzle about a birthday party whose invitations went out afterward. Every guest came by
time machine, and most of them came more than once, so you may see three copies of one aunt in a
room. You pan through the rooms and the hours, and work out the order in which each guest lived
their visits. There are fifty parties, from a tea party to the Reunions.

The game is a web page of HTML and SVG, written in Stet. Stet's pages are experimental, and this one
has only been tried in Chromium.

## Run it

    stet run --watch    # serves the page at http://127.0.0.1:8080, and needs Node 22.15 or later
    stet prove          # proves the claims
    stet test           # runs the tests, some of them in Chromium, in ten to fifteen minutes
    stet test --scripts # also looks at the page in high contrast, and needs Python 3.10 or later

## Solve your first guest

1. Open http://127.0.0.1:8080/?party=1. The album, below the house, has a card for each of Aunt
   Mabel's three visits. They're lettered A, B and C by the time when they begin.
2. Look at the photos. Mabel is clean when she arrives for C, so that's where she's youngest.
3. Press Watch on card C. She gains a blob of icing and a fried egg, and jumps at 9:19, which gives
   the card its second photo. She arrives for A looking just like that, so A comes next.
4. That leaves B, where she also has a wine stain and bobbed hair. Drag card C to the front, and
   press "Check this order". The album says "That's it! Mabel lived it as C → A → B."
5. Press "Live the night as Mabel" to see it as she did, or "Next guest" to start on Uncle Otto.

## The rules

Stains and haircuts last, and hats come and go. Nothing changes during a jump, and a guest's last
visit ends on foot. Only one order fits the clues. For a guest who comes more than once it's never
the clock's order, so Pip, who comes twice in parties 1 and 2, is B and then A.

### Looking around

- Drag the house sideways and the clock back and forth, or do both at once on the chart. The keys
  are A and D for the rooms, and J, K and L for the clock.
- Click a guest to follow them, or press Watch on one of their cards.
- Scrolling the page does nothing else, even from the house or the clock. A finger or a trackpad
  drags only once it has gone over 16 pixels sideways, and further that way than up or down.
- On a narrow screen the chart is right under the house, so an upright phone shows both. One on its
  side is too short. A phone shows little more than a room, so party 1 opens there on two aunts.

### The album

- Each guest has a tab, which is ticked once they're solved. All of the tabs show whole from 320
  pixels up, on two rows if need be. On a phone, only the chosen one has its name.
- A card has a photo of how its visit starts, and gains one of how it ends once you've seen that.
  The second is taken up to ten minutes before the departure, once the guest's look is final, so
  some parties open with one taken. Point at a photo, or Tab to it, to have it described.
- Put the cards in order, youngest first. Drag one, or press Space on its handle, use the arrow
  keys, and press Space again.
- Check accepts the true order, and you can then live the night as that guest. Each wrong order
  counts once as a paradox, and you're told why it's impossible. A party that's solved with no
  paradoxes earns a star.
- "Next guest" goes to the first guest who's unsolved. It brings their tab and first card onto the
  screen, and leaves the page still if they're there.
- Any tap may put Check under your finger. So for a second after a tap or a click, another within 48
  pixels of it isn't a Check, unless the first was on the cards or on Check. The keys always count.
- Your progress is saved in the browser. An address that ends in `?party=12` opens that party, and a
  number always gives the same one.

### The dark

- From party 7 on, fuses blow. Only a guest's eyes and letter show in a dark room, though the chart
  still shows where each copy stands.
- A visit that starts or ends in the dark is photographed in its first or last minute of light, and
  that photo has a dark edge on the side where it may have missed a change. The card still says how
  the guest leaves, as in "Jumps after 8:06", where that's when they were last seen.
- In high contrast, photos keep their colors and that edge inside a frame, and the chart's labels
  take the color of the text.
- At some parties the dining room is dark from 9:30 until 9:50 for the birthday candles. They burn
  for just those minutes and light only the cake, so they hide all that a fuse would. The room's
  notice reads "Make a wish!", and the chart has a small flame there.
- A party from 7 on has candles unless its dining room's fuse is out in those minutes, or the dark
  would allow a second order (party 27) or hide a meeting (42, 46 and 50). That leaves twenty: 7, 8,
  10 to 14, 16 to 21, 29, 31, 32, 35, 43, 44 and 47. Any other cake has tiny flames all evening.

### Captions

- Watch never tells what was done in the dark. Living a solved guest's night shows their own deeds
  and their thoughts on them, lit or not, and tells of nobody else's.
- A guest is "back in the light" only if they were lit earlier in that visit. One who wasn't is "in
  the light at last".
- A guest jokes about a younger or older self only once the two have shared a lit room in that
  visit, and in words that stay true after they part: "I saw my younger self." The joke is left out
  unless it can stay up for twelve minutes of the clock, which is a second and a half.

### Meetings

Parties 41 to 50 are Reunions. Each has blackouts and four guests who come three to six times. At
least two of those have photos that allow several orders, so that their meetings have to decide, and
both kinds of meeting are needed. The other parties have no meetings, and mention them only in How
to play and the list of parties.

- In a meeting, two copies stand side by side in one lit room for at least twelve minutes, in the
  middle of their visits. Nobody's look changes, and no copy is in two meetings at once. They have
  speech bubbles, and copies who stand together without bubbles haven't met.
- When a guest meets themselves, the younger says "Is that me?" and the older "I remember this."
- When two guests meet, each says "Hello!" if it's the first time in their own night that they've
  met any copy of the other, and otherwise "You again!" Every Reunion has a meeting with one of each.
- A meeting is found when both copies are in view during it, which watching either visit brings
  about, or when either guest is solved. Opening a party finds none. Found meetings are saved, and
  starting over forgets them.
- Until a meeting is found, the album only counts it. Then it's ringed on the chart, faintly if the
  chosen guest isn't in it, and listed by the clock on the page of each guest who is. Pressing it
  takes the house and the clock there.
- Check judges the photos first. If they allow a wrong order, it blames the first meeting, living
  the cards from left to right, where the guest remembers what hasn't happened yet. It names that
  visit and the later card where they say "Is that me?" or "Hello!" That finds those one or two
  meetings, and earns no photo.
- Living the night shows each meeting with its words, and one with oneself from both sides.

### Limits

- The saved album numbers visits as they were lived, so someone who opens the browser's storage can
  read the answers or forge them.
- A guest's saved page that can't be read costs only that page, but an album that isn't JSON starts
  empty.
- A wrong order that was saved before the game had candles may lack its paradox's photo until Check
  is pressed again.

## What's proved

The planner makes up each guest's night at random. `Party.of`, which is the only way to get a party,
checks every night and meeting, and refuses any that breaks a rule. These are proved of whatever
passes that check, in the dark of fuses and candles alike:

1. **Every departure by time machine pairs with exactly one arrival in the same condition.** That's
   the same guest's next visit, with the same marks, hair and hat. A guest's first arrival comes
   from outside the evening, and their last visit leaves no departure over.
2. **Lasting marks never vanish along a guest's own timeline,** and hair never grows back.
3. **The visible clues settle a single order for each guest.** The true order fits the clues, and no
   other does. A visit's clues are only how the guest looked in their first and last minutes in the
   light, whether those were the very arrival and departure, whether they left by machine, and what
   they said to whom at its meetings.
4. **Whatever a guest says at a meeting is true of their own night,** and those are the very words
   that their order is judged by.
5. **A meeting can be seen.** It keeps the first rule under Meetings, apart from drawing the bubbles.

These are proved too:

- **Visits run forward.** A visit's stops are in time order, with just the time to walk between
  them. Every mishap, haircut and change of hat falls inside its visit, and a guest wears the hat
  that they last borrowed until they hang it up.
- **Checking is right, and says why.** It accepts the true order and no other, and never blames a
  jump that the guest really made. The reason that it gives against a jump is true of the two photos,
  and of the real departure and arrival even where the dark hid them. A paradox shows just when the
  cards are in a wrong order that has been checked. Checking takes no photo away, and a wrong order
  earns only the one that its paradox rests on.
- **Check blames the right meeting,** and finds just the ones that its rule above says. What's
  remembered too soon really does happen on a later card. No other wrong order finds a meeting.
- **The candles only add darkness,** in their own room and minutes. They're never added over a fuse,
  and they change no visit, true order, meeting or fuse.
- **A guest's page lists their found meetings and no others,** by the clock, and its total counts all
  of theirs. A meeting counts as found just when one of its guests is solved, or it has been saved on
  either one's page.
- **Watching skips no clue.** A visit that's played to its end, at any frame rate, passes through
  each of its meetings, and through a minute when its second photo can be taken. In any such minute,
  the guest is lit and looks just as the photo shows.
- **Living a night misses nothing.** Left to play at any frame rate, it starts at the guest's first
  arrival, goes through each minute in the order that they lived it, and ends only at their last.
- **Letters owe nothing to the true order.** Visits are ranked by the minute when they begin, and
  within a minute from left to right. Turning a rank into its letter is only tested.
- **A damaged album can't break the cards.** Whatever is read from a guest's saved page, each visit
  gets one card, a complete order is kept, and the guest is solved only in the true order.
- **A star means no paradoxes.** A party is solved just when all of its guests are, and has a star
  just when its pages also record no wrong order. Check records each wrong order once, and never the
  right one.

The proofs cover only site/src/rules/, and take as given where a guest is at each minute and whether
that room is dark. None says that the planner finds a party, that the clock keeps moving, that the
code never stops with an error, or that the page gives the rules the right values and draws their
answers.

## What's only tested

Everything else is only tested. These tests go through all fifty parties:

- The planner finds each one, and it keeps a separate, plain model of the rules in every minute.
  Nobody stands on anyone else, or borrows a hat that isn't on its peg.
- Watch earns each visit's second photo and finds its meetings, on a narrow screen with slow frames.
  Both photos match the clue, and the guest in the house at that minute.
- An unsolved guest's cards and chart, and the house, list visits by their letters and show no
  jumps. No album starts in the true order.
- No noise, pose or peg shows what was done in the dark, as each blackout begins and ends and all
  through the candles. Just the right parties have candles, and those move no opening scene.
- Each night plays to its end, and the captions keep their rules in every minute.
- Each Reunion needs its meetings even if every first visit is known, opens with none found, and
  takes no search to plan. Check is tried on every order of every guest there, and nothing covers a
  watched meeting's bubbles at 320 pixels wide.

Other tests try samples of the rest. They cover where a guest is and whether that room is dark, the
words of paradoxes, the number of them in a score, and the reading of old and damaged albums. They
also cover what the page draws and saves, two browser tabs at once, and the mouse, keys and touch.
Check is tested to judge the cards where they show, even if one is lifted or a save was missed.

The fingers, the trackpad and high contrast are Chromium's imitations, and the game hasn't been tried
on a real phone. Whether a mark or the candles are easy to make out was judged by eye, from
screenshots. Speed was measured by hand: each Reunion opens in under half a second on a computer.

## The code

| In site/ | What it has |
|-|-|
| src/rules/ | The rules, with no vars or views. Start with visit.stet, life.stet and party.stet |
| src/game.stet, playback.stet, camera.stet | The state: the party and its album, the clock, and the view |
| src/check_button.stet, next_guest.stet | Those two buttons, each with its whole rule |
| src/art/ | The drawings of the house and the guests |
| The rest of src/, and styles/ | The views, their words and their styles |
| src/helpers.tests | How a page test opens a phone, saves a solved album, sets the clock and swipes |
| src/rules/model.tests | The plain model of the rules, which has to stay apart from the code that it checks |

A change to the planner, or to where things are in the house, changes what links and saved albums
mean, and src/rules/digests.tests notices that. A good Reunion is rare, so planner.stet lists a
stream of random numbers for each. To find another, try streams until one's first `draft` is worth
attending.

The page uses Stet's look, icons, extra/sortable, extra/gestures, and the dialog, tabs, tooltips and
shortcuts widgets. It leaves out extra/zoomable, which starts from the whole picture and zooms in,
where this house is a strip of fixed height with a camera that follows the guests. It leaves out
toasts too, since a paradox has to stay beside its cards until they're moved.
