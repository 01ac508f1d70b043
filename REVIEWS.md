# Reviews

## 2027-01-08, of bde071e

One small bug, in the layout. No wrong verdict, lost save, panic or leak from the dark was found.

### What was tried

All of it in the built page in Chromium, except the first line.

- Every order of every guest at all fifty parties, against a separate model of the photos and the
  meetings. Each guest has just the true one. No caption tells of a deed as it's done in the dark.
- Solving all fifty by the keys and the mouse, with some wrong orders checked twice. The ticks, stars
  and counts of paradoxes were right, and lasted through a reload.
- The house and the chart against the build from before the candles, as each party opens and at 9:29,
  9:30, 9:49 and 9:50. Just the twenty listed parties differ.
- Dragging cards between rows by mouse and by finger, leaving one lifted while a photo is taken or the
  guest is changed, double clicks, odd links, and 1,600 random clicks and keys, 320 to 1920 pixels wide.
- Two windows playing at once, starting over in one of them, damaged albums, and storage that's full
  or blocked. The game goes on without storage, and says so when it's full.

### Bugs

1. **At Bedlam, the fifth guest's tab can be out of sight, even when he's chosen.**
   - Input: in a window of 1024 by 768, open `?party=21`, solve Mabel, Otto and Pip, and press "Next
     guest".
   - Right answer: Doctor Zed's tab shows, as the chosen one. The tabs are the album's list of who is
     left to solve, and he's the only one.
   - What it did: it shows Zed's cards under four tabs, for Mabel, Otto, Pip and Ida. All four are
     ticked and none is chosen, so the party looks finished. Nothing shows that there's a fifth tab,
     though scrolling the row sideways brings it in. It's the same 1000 pixels wide.

### For the owner to decide

The first two are gaps that README.md names.

- **An album that's cut short starts empty, without a word.** Every tick and star is gone from the
  page. The next save keeps the old text under `album.unread`, but the page never offers it. This was
  done by hand, and no ordinary use caused it.
- **A wrong order saved before the candles can show a reason without its photo.** With Pip's B D C A
  in party 7, it reads "Pip leaves D with a blob of icing" while D's card says "Not seen leaving yet".
  Pressing Check again gives the photo, at no cost.
- **The ticket's first case shows two guests, and not three.** In party 7 at 9:40, Mabel D is walking
  past Pip D, who hides her eyes and her letter for that minute.
- **Some captions don't fit what's in view.** In party 49, from 8:37 to 8:50, Mabel D thinks "Is that
  me over there?" of older copies who are in the dark, more than a room's width away. In 22 visits,
  such as Mabel D's in party 9 at 9:31, a guest "is back in the light" who hasn't been in it yet.
