# Reviews

## 2027-01-09, at 2830fe4

Two bugs, both with the browser's Back button, and both can lose a saved game. Each was seen in Chromium, in the site from `stet build` and again under `stet run`. The steps use two people and shots at power 1, unless they say otherwise.

### 1. Back brings up an earlier state of the game, and its next shot overwrites the save

**Input,** all in one tab:

1. Open the plain address, and play one shot.
2. Enter `?daily=2027-01-02` in the address bar, as one must to open an earlier date.
3. Press *Back to game*. Finish round 1, and play two shots of round 2.
4. Press the browser's Back twice, to the plain address.
5. Play a shot, and reload.

**Right answer.** Step 4 shows round 2, two shots in. README.md says that a later visit goes on with the saved game, that a shot counts once it's let go, and that Back moves between a daily table and the saved game. Its exception is for two tabs, and this is one.

**What it did.** Step 4 showed round 1, one shot in, with no notice. After step 5 the saved game was round 1, two shots in. The 13 shots of step 3 were gone for good.

- Against the computer it takes no shot of yours. Leave at step 2 just after letting go, and play two more turns at step 3. After step 4 Webster played his first turn again, and the save went from six shots in to two. His handstand was gone, and he had backlight.
- One Back can do it. Play a shot at `?seed=7`, enter the plain address, play three more, and press Back. The game is one shot in.
- A daily attempt goes back too. Play a shot at `?daily=2027-01-03`, enter `?daily=2027-01-02`, enter the first again, play three more, and press Back twice. The hand has seven words, and not four.

### 2. Back or Forward can leave one game under another's address, so a reload swaps games

**Input:**

1. Open `?seed=7`, and press *Daily*.
2. Press *New game* and *Start*. Play round 1, and press *Next round*.
3. Press the browser's Back once. The address is now `?seed=7`.
4. Play a shot, and reload.
5. Play a shot, and open the plain address.

**Right answer.** The address and the game agree after step 3, and the reload shows the game that was being played. README.md says that `?seed=7` fixes a game's deals, that it goes on with the saved game only if that began from the same seed, and that a reload never undoes a shot.

**What it did.** After step 3 it went on with round 2 of the other game, under `?seed=7`. The reload then showed round 1 of seed 7, with no shot played. Step 5 replaced the saved game with that one.

The reverse happens too. With a game saved, open `?seed=7`, press *Daily* and *Back to game*, go Back twice, a step at a time, and then jump two forward in the history. The plain address shows seed 7's unplayed game, and not the saved one.

### For the owner to decide

These look deliberate. Each was seen.

- **Nothing is dealt in to a seed's game, a daily table, or the rest of a game from an older save.** With only sunflower lacking, `?seed=7`, the table of 2027-01-09 and round 2 of an older save each named no compound. The ticket says that such a player "meets it in their next round", and excuses only the older save's current round. README.md gives all three exceptions, though its open question leaves out the older save.
- **The computer may hold the half that was dealt in.** With only sunflower lacking and Webster shooting first, he held sun and the person held neither half. The person then has to wait for him to play it. He shoots first in two of a usual game's four rounds.
- **A second tab can replace a game without warning.** With three shots played in one tab, one shot at `?seed=8` in another took the save. *Daily* and *Back to game* in the first tab then dropped the only copy of its game.
- **A word book that can't be read starts again from nothing, without a notice.** With its saved text cut short, the next compound left a book of one. The old text is kept under `word_book.unread`, which the page never offers, and README.md doesn't mention this case.
- **In an upright window, the notice that saving failed covers the wanted compound,** and at 360 by 640 the scores too, until it's dismissed.

### What else was tried, with no bug found

- 720,000 generated shots, most of them aimed at a puck, for two to four players. The longest took 2.5 seconds. None left pucks overlapping, outside the rails, or touching a loose partner, or a table that a save would refuse.
- The 1,800 daily tables from 2028-01-01 on. Each has 16 different words, and its par shots score par. *Show par* was also played through on the page.
- The wanted line in 29 windows from 360 by 640 and 568 by 320 to 1920 by 1080, in a game for four and on a daily table.
- Negative, huge and malformed seeds, malformed dates, and names with accents, emoji and markup.
- Keys behind each dialog, Ctrl+S, a held Enter, and a pull that's let go off the table.
- Full storage, storage that fills and is then freed, and two tabs counting in one word book.

No other browser was tried, so it's still unknown whether a date's table and par are the same in all of them.

## 2027-01-09, a second review, at 7497a12

No new bug. The code hasn't changed since the review above, so its two bugs are still open. This one looked where that one didn't, in Chromium, in the site from `stet release`. Touch was emulated, and no real phone or other browser was tried.

### For the owner to decide

Each was seen, and none breaks a rule in README.md.

- **On a phone, a touch that wasn't meant as a shot can play one.** It can't be taken back, and on a daily table it counts toward the date's result.
  - A tap behind the red line that slips backward plays the puck so softly that it's lost. On the table of 2027-01-09 that took a slip of 5 pixels at 568 by 320, 7 at 360 by 640, and 10 at 390 by 844. The news was "You slid arm. Short of the red line: arm."
  - Spreading two fingers on the table, as if to zoom, plays a shot if the first finger moves toward the players' end. Nothing zooms.
  - At 844 by 390, where the sliders are a scroll away, a swipe up the table that drifted 9 pixels left played a shot, and didn't scroll.
- **Just opening a seed's address can replace the saved game.** Start a game with the computer in the first seat, play two turns, and open `?seed=7`. Two seconds later the computer had shot and the saved game was gone, with nothing touched and no warning. README.md says that the first shot replaces the save, but here nobody chose to play it.
- **A compound that's dealt in may be the wrong way round to make.** With only houseboat lacking, 11 of 20 new games put house on the table and boat in the first hand. Sliding boat into house made boathouse, and houseboat was still wanted. That's the ticket's case 5, but the deal chose it, and How to play doesn't say that the faster word leads. Fourteen entries have both orders listed.
- **A player's card can hide some of their compounds.** With four players at 1024 by 768, a card that had windfall, landmark and uptown showed only the first and most of the second. The list scrolls, but has no scroll bar. The points were right.

### What else was tried, with no bug found

- Saves that were really written by the builds at 57145f8 and 6cf5fe8: in the middle and at the end of a round, from a seed, and from 6cf5fe8 a daily attempt, both begun and finished. Each loaded as it was, with its word book.
- About 6,800 random actions by mouse, finger and keys, with double clicks, turning the window, and leaving in the middle of a pull. Nothing panicked, no result or count was lost, and no saved game went backward. In 125 reloads between shots, the page came back the same. Back was used only within one page, to keep clear of bug 1.
- The hint against what the shot then did, for 96,000 generated shots on tables in play. They always agreed.
- A touch screen's larger text and buttons, in the dialogs and the results at 360 by 640 and 568 by 320, and for the wanted line in ten windows. On a phone that's on its side, that line just meets the top of the cards, and can be read whole. Forced colors and reduced motion were looked at too.
- Six time zones from UTC-12 to UTC+14, zones that the browser doesn't know, a change of zone with the page open, and seven locales, including Arabic, Persian and Thai.
- Storage that's blocked outright, storage that's cleared with the page open, and a restart of the browser. A page that Back brings up again has the newest word book and streak, so bug 1 doesn't harm those.
- The word book's search, its sorting and all 495 rows, removing a middle seat in New game, the keys after each way of shooting, and addresses with fragments or other parameters.
- Six games in a row between four computers, which left the heap under 5 MB. With a processor six times slower, a shot and the sharp computer's answer took about seven seconds together.

The built script has no call of the browser's own sine, cosine or arctangent, which are the likeliest things to make a date's table or par differ between browsers.
