# Reviews

## 2027-01-08, at 397c9d8

**No bug was found.** All of this was tried on the built page, in Chromium. There was no real phone or screen reader.

- **Play.** 131 random games, of 2,880 steps in all, at 1440 by 900, 390 by 800 and 844 by 390. They mixed Suggest, careful and reckless choices, pins, the offer, Take back and reloads, and 59 saved all seven. The page was compared with a separately written model and exhaustive search: the best ending, how each pin stands, the offer, each card, a pair's rows and hours, the elevations, the strands and the morning's verdict. Nothing differed, and no forgotten memory's name or words were on the page. A twin's entry among the matches wasn't compared.
- **The offer.** The ticket's cases 2 and 6, a double click, a double tap at four sizes, and Enter pressed twice or held down.
- **Saves.** Two tabs, with one acting while the other had a card or Start over's question open, and coming back by the Back button. Saves that were cut short, had eight pins or one twice, or were damaged under an open tab. Storage that's full or blocked, where play goes on and a notice says that it isn't saved.
- **The rest.** Shortcuts behind a dialog, a zoomed model, and a crowd at each place on each night, on a phone. Picking a mitten took at most 0.2 s. I read every line of the story, and found only the traces that the owner allows.

### For the owner to decide

README.md names both of these gaps.

1. **A browser that's killed loses recent play, and says nothing.** I pinned "The hand at the hospital", followed Suggest to Monday's morning in about half a minute, saw "Mon 41", and killed Chromium three seconds later. It reopened on Monday at 7 pm, with the pin, but with no choices and no record. Is that acceptable?
2. **A save with a choice that the rules refuse is cut short, and says nothing.** A Tuesday of a wait, an impossible pair and another wait opened at 8 pm with no notice. Today that takes a save edited by hand, but a later change to the room or the rules would do it to players. Should the page tell them, as it does when a save can't be read?
