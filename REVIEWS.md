# Reviews

## 2027-01-08, of bde071e

One small bug, in the layout. No wrong verdict, lost save, panic or leak from the dark was found.

### What was tried

All of it in the built page in Chromium, except the first line.

- Every order of every guest at all fifty parties, against a separate model of the photos and the
  meetings. Each guest has just the true one. No caption tells of a deed as it's done in the dark.
- Solving all fifty by the keys and the mouse, with some wrong orders checked twice. The ticks, stars
  and counts of paradoxes were right, and lasted through a reload.
- The house and the chart against the build from before the candles, as each party opens and at 9:29,
  9:30, 9:49 and 9:50. Just the twenty listed parties differ.
- Dragging cards between rows by mouse and by finger, leaving one lifted while a photo is taken or the
  guest is changed, double clicks, odd links, and 1,600 random clicks and keys, 320 to 1920 pixels wide.
- Two windows playing at once, starting over in one of them, damaged albums, and storage that's full
  or blocked. The game goes on without storage, and says so when it's full.

### Bugs

1. **At Bedlam, the fifth guest's tab can be out of sight, even when he's chosen.**
   - Input: in a window of 1024 by 768, open `?party=21`, solve Mabel, Otto and Pip, and press "Next
     guest".
   - Right answer: Doctor Zed's tab shows, as the chosen one. The tabs are the album's list of who is
     left to solve, and he's the only one.
   - What it did: it shows Zed's cards under four tabs, for Mabel, Otto, Pip and Ida. All four are
     ticked and none is chosen, so the party looks finished. Nothing shows that there's a fifth tab,
     though scrolling the row sideways brings it in. It's the same 1000 pixels wide.

### For the owner to decide

The first two are gaps that README.md names.

- **An album that's cut short starts empty, without a word.** Every tick and star is gone from the
  page. The next save keeps the old text under `album.unread`, but the page never offers it. This was
  done by hand, and no ordinary use caused it.
- **A wrong order saved before the candles can show a reason without its photo.** With Pip's B D C A
  in party 7, it reads "Pip leaves D with a blob of icing" while D's card says "Not seen leaving yet".
  Pressing Check again gives the photo, at no cost.
- **The ticket's first case shows two guests, and not three.** In party 7 at 9:40, Mabel D is walking
  past Pip D, who hides her eyes and her letter for that minute.
- **Some captions don't fit what's in view.** In party 49, from 8:37 to 8:50, Mabel D thinks "Is that
  me over there?" of older copies who are in the dark, more than a room's width away. In 22 visits,
  such as Mabel D's in party 9 at 9:31, a guest "is back in the light" who hasn't been in it yet.

## 2027-01-08, of 62b7853

A second look at the same code, where the first review didn't go. One more small bug, on touch
screens. No wrong verdict, lost save, panic or leak from the dark was found.

### What was tried

All of it in the built page in Chromium, except the last line. The fingers were Chromium's.

- Living all 218 nights, 360 pixels wide, at ten frames a second, against a separate model. No minute
  was missed, and the guest stayed in view. The time lived, who's in the house, who's hidden by the
  dark, and "younger me" and "older me" were right in every frame between the jumps.
- Going to each of the fifty parties from the list while watching a visit at another, and starting it
  over. The house, the clock, the chart and the album were just as on a fresh load, as it opens and
  at 9:35. A hundred changes of party added under half a megabyte, and no elements.
- Scrolling, tapping and turning the phone during Watch. Letting go of a drag outside the house or
  the chart. The browser's Back and Forward.
- The keys after using the clock or closing a dialog, held down, and with Ctrl, Alt or Meta. Tab after
  "Next guest" and "On to party".
- What comes under the finger after "Next guest", "On to party" and "Start this party over", at ten
  window sizes. Windows from 280 to 5120 pixels wide, large text, and high contrast.
- In all fifty parties, that no letter hides another on a guest's chart, and no peg owes a hat.

### Bugs

1. **On a phone, scrolling the page from the house ends Watch, so the visit's photo can be missed.**
   - Input: on a touch screen of 390 by 844, open `?party=1` and tap Watch on Mabel A. Two seconds
     later, swipe straight up on the house by 150 pixels, to see more of the cards.
   - Right answer: the page scrolls, and the view stays with Mabel until 9:02, when her card gains
     "Jumps 9:02". That's what happens with no swipe, or with the same swipe begun on the clock's
     figures. README.md has the house dragged only sideways, and touch.tests says that a swipe up it
     "leaves the house as it was".
   - What it did: the page scrolls, but the caption goes and the view stays in the garden. Mabel walks
     out of it, the clock runs on to 11:00, and her card still says "Not seen leaving yet". The same
     swipe ends "Live the night", which then has to be begun again. It happened with slow and fast
     swipes, and with no sideways movement at all.

The first review's bug is still there, and is on small phones too. In party 21, with everyone solved
and Mabel chosen, Zed's tab is wholly out of sight at 320 pixels, and 5 pixels of it show at 360.

### For the owner to decide

- **A second tap on "Next guest" can cost the star.** In party 41 at 390 by 844, with Mabel solved and
  the page scrolled to its end, Otto's "Check this order" comes up under the finger. A tap 0.4 seconds
  after the first is a paradox. One after 0.25 seconds or less does nothing.
- **In high contrast, no photo has a dark edge,** though the album still says to look for one. Only
  the words "First seen" and "after" tell which photos may have missed a change.
