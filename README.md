# Party for Time Travelers

The invitations went out after the party, so every guest came by time machine, most of them more
than once. Pan through the rooms and hours of the evening, and work out the order in which each
guest lived it. There are forty parties, from a tea party to bedlam.

It's a web page of HTML and SVG, written in Stet. Stet's pages are experimental, and this one has
only been tried in Chromium.

    stet run --watch    # serves the page, and needs Node 22.15 or later
    stet prove          # proves the claims
    stet test           # runs the tests, some of them in Chromium

## How to play

- **Look around.** Drag the house sideways and the clock back and forth, or do both at once on the
  chart. The keys are A and D for the rooms, and J, K and L for the clock.
- **Follow someone.** Click a guest, or press Watch on one of their visits. The album has a photo
  of how each visit starts, and gains one of how it ends once you've seen that.
- **Put the visits in order,** youngest first. Stains and haircuts last, and hats come and go. Drag
  a card, or press Space on its handle and use the arrow keys.
- **Check the order.** A wrong one counts as a paradox, and you're told why it's impossible. The
  right one lets you live the night as that guest, jumps and all.

From party 7 on, fuses blow, and only eyes show in a dark room. An arrival or a departure there
can't be matched by sight, so you have to reason it out.

Your progress is saved in the browser. An address that ends in `?party=12` opens that party.

## The rules, and what's proved

The planner makes up each guest's night at random. `Life.of` checks every one and throws away any
that breaks a rule, and there's no other way to get a guest into a party. These are proved of every
night that passes that check:

1. **Every departure by time machine pairs with exactly one arrival in the same condition.** That's
   the same guest's next visit, with the same marks, hair and hat. A guest's first arrival comes
   from outside the evening. Their last visit ends on foot, so no departure is left over.
2. **Lasting marks never vanish along a guest's own timeline,** and hair never grows back.
3. **The visible clues settle a single order for each guest.** The true order fits the clues, and no
   other does. A visit's clue is only how the guest looked at two minutes when they were in the
   light, whether those were the very arrival and departure, and whether they left by machine.

It's also proved that checking an order accepts the true one and no other, and never blames a jump
that the guest really made.

## What's only tested

- That the planner finds all forty parties. Each is checked again, minute by minute, against a
  separate plain version of the three rules. In each, nobody stands on anyone else or borrows a hat
  that isn't on its peg.
- Where a guest is at each minute, whether that room is dark, and which hat they have on. The
  proofs take those as given.
- All that the page draws, says and saves. Page tests read back sample guests, photos, captions,
  chart lines and scores, and see that a dark room hides a guest's condition.

Whether each mark is easy to make out was judged by eye, from screenshots.

## The code

| In site/ | What it has |
|-|-|
| src/rules/ | The rules, with no vars or views. Start with life.stet, and then clues.stet |
| src/game.stet, playback.stet, camera.stet | The state: the party and its album, the clock, and the view |
| src/art/ | The drawings of the house and the guests |
| The rest of src/, and styles/ | The views, their words and their styles |

A party comes from its number. So a change to the planner, or to where things are in the house,
changes what links and saved albums mean. A test notices that.

The page uses Stet's look, icons, extra/sortable, extra/gestures, and the dialog, tabs, tooltips and
shortcuts widgets. It leaves out extra/zoomable, which starts from the whole picture and zooms in,
where this house is a strip of fixed height with a camera that follows the guests. It leaves out
toasts too, since a paradox has to stay beside its cards until they're moved.
