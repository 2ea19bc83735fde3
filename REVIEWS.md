# Reviews

## 2027-01-08, at 397c9d8

**No bug was found.** All of this was tried on the built page, in Chromium. There was no real phone or screen reader.

- **Play.** 131 random games, of 2,880 steps in all, at 1440 by 900, 390 by 800 and 844 by 390. They mixed Suggest, careful and reckless choices, pins, the offer, Take back and reloads, and 59 saved all seven. The page was compared with a separately written model and exhaustive search: the best ending, how each pin stands, the offer, each card, a pair's rows and hours, the elevations, the strands and the morning's verdict. Nothing differed, and no forgotten memory's name or words were on the page. A twin's entry among the matches wasn't compared.
- **The offer.** The ticket's cases 2 and 6, a double click, a double tap at four sizes, and Enter pressed twice or held down.
- **Saves.** Two tabs, with one acting while the other had a card or Start over's question open, and coming back by the Back button. Saves that were cut short, had eight pins or one twice, or were damaged under an open tab. Storage that's full or blocked, where play goes on and a notice says that it isn't saved.
- **The rest.** Shortcuts behind a dialog, a zoomed model, and a crowd at each place on each night, on a phone. Picking a mitten took at most 0.2 s. I read every line of the story, and found only the traces that the owner allows.

### For the owner to decide

README.md names both of these gaps.

1. **A browser that's killed loses recent play, and says nothing.** I pinned "The hand at the hospital", followed Suggest to Monday's morning in about half a minute, saw "Mon 41", and killed Chromium three seconds later. It reopened on Monday at 7 pm, with the pin, but with no choices and no record. Is that acceptable?
2. **A save with a choice that the rules refuse is cut short, and says nothing.** A Tuesday of a wait, an impossible pair and another wait opened at 8 pm with no notice. Today that takes a save edited by hand, but a later change to the room or the rules would do it to players. Should the page tell them, as it does when a save can't be read?

## 2027-01-08, at 1adb3af

**Two bugs were found,** by looking where the review above didn't. This was on the release build, in Chromium, with touch and a slow processor emulated. There was no real phone, screen reader or other browser. The two questions above are still open.

### Bugs

1. **On a slow phone, a double tap makes a choice before its cost is shown.**
   - **Input.** A new game at 390 by 800, with touch, and Chromium's CPU throttling at 6 times. Scroll until Suggest is near the foot of the window, with its middle at y = 753. Tap twice at (238, 753), with 0.15 or 0.25 s from one touch to the next.
   - **Right answer.** The card for "Admiral crosses to the stool" comes up and waits, and it's still 7 pm. SPEC.md says "You see a choice's cost before making it", and README.md that the card's button waits for a press.
   - **What it did.** The second tap pressed Unravel. It was 8 pm, "The string snapping" was gone, and the crossing was saved. In one such run the second touch came at 0.25 s, and the card wasn't on the page until 0.59 s. Take back undoes it.
   - **How often.** Of 12 tries at each speed: none unthrottled, 1 at 4 times, 6 at 6 times and all 12 at 8 times. At 6 times on a busy machine, I also saw it with "Wait an hour" at 820 by 1100, and with Darn's crossing to the sill at 844 by 390. A mouse's double click at 6 times never did it.
2. **Start over's question runs into the line below it.** This is only a matter of looks.
   - **Input.** Wait an hour, and press Start over, at 1440 by 900 or 390 by 800.
   - **Right answer.** "Begin Monday night again?" stands clear of "Tonight's choices will be gone…", as any dialog's heading would.
   - **What it did.** The two overlap by 8 px, which is half the heading's height, so their letters all but touch.

### What else I tried

- **The matches, with the twin's entry.** 1,847 lists in 265 random positions, with up to seven pins, against a separately written exhaustive search. 1,253 had a twin. I compared who's listed, the order, the pattern, the rows, the hours, the waiting, the pins lost and the yarn that the floor lacks. Nothing differed. No twin's entry had hours of waiting, so that case wasn't compared.
- **The keyboard.** A whole night, Take back, Start over and the week's tabs, at 1440 and 700 wide. Ctrl+Z and Alt+Z take nothing back, and a second Enter accepts nothing.
- **Changes.** A pin removed while a card is open, which updates the card. In 30 games, 20 of them with random Take backs, the page was the same after a reload.
- **An older version.** A save made by the build from before pins opens properly. A tab that's still running that build can't save over newer pins, and says that it couldn't save.
- **Other screens.** A crowd at each place on each night at 1440 by 900, where every mitten and name stays in reach. I also looked at a tablet, dark mode, 24 px text and a window of 320 by 256, and swiped over the model.

### For the owner to decide

1. **In high contrast, the matches show no pattern.** With forced colors on, as in Windows' contrast themes, pick Eider. Every swatch under "Could match, at best" is invisible, and so is the color beside each "Give up". The model and the elevations keep their colors, so the game can be played, but nothing on the screen says which pattern a match needs. Should those keep their colors too?
