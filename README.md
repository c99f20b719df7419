# Compound Word Shuffleboard

Slide word pucks down a table. When *sun* touches *flower* they couple, and slide on as one lopsided *sunflower*. A hard hit with *pot* can split it, and leave your rival with nothing and you with a *flowerpot*. Two to four can play on one device, and the computer can take any seat at one of three levels. There's also a short daily table for one.

It's a web page of HTML and SVG, written in Stet. Stet's pages are experimental, and this one has been tried only in Chromium.

    stet run --watch       # serves it at http://127.0.0.1:8080
    stet test --scripts    # runs the tests, some of them in Chromium
    stet prove             # proves the claims
    stet release           # writes the site to site/dist

## How to play

Pick a word from your hand, pull back anywhere on the table, and let go. Tap behind the red line to start from somewhere else. The sliders and the keyboard can do the same, and *How to play* lists the keys. A dotted line shows the puck's path as far as the first puck that it will meet. *Hints* marks partners and says what that hit will do, and the *Word book* has all 495 compounds. *Wanted*, at the top, names one that you haven't made yet and that this round's pucks can make.

On a touch screen, the page can't know what was meant, so a touch outside these limits plays nothing:

- A finger shoots only if it's let go more than 16 screen pixels back from where its pull began, and within 70° of straight back.
- A second finger on the table gives up the pull. Nothing is played until all have lifted and a new pull begins.
- Behind the red line, a finger can carry the puck sideways first, and any drift back while it does is no part of the pull. It can pull as softly as 1 or as hard as 100, at any angle.

The limits don't apply to a mouse or a pen, and a touch on the table neither scrolls nor zooms.

## The rules that it keeps

From the brief:

- Two pucks couple only if their words make an entry in the list.
- A puck has at most one partner.
- A compound belongs to whoever last formed it.
- Every dealt puck has a possible partner in that round.

Where the brief is silent, these were decided:

- A round has 16 pucks. Four start on the table, and the players share the rest. Everyone can see every hand.
- Whatever forms during a shot is the shooter's, even if their own puck isn't in it.
- If both orders are entries, as with *houseboat* and *boathouse*, the faster puck's word leads.
- A hard hit between two pucks breaks the couplings of both, and then those two couple if they can. A hit is hard if they close at 700 or more along the line between their centers, on a table that's 1080 long, where a shot sets off at 261 to 1350 a second. A rail never breaks a coupling.
- The news says that a compound was made only if the shot left it whole, on the table or off it. A rival's compound whose halves are split and rejoin is the shooter's, and the news says that they took it, and from whom.
- When a round ends, a compound scores 1, 2, 3 or 5, by the zone that its clasp is in. A loose puck scores nothing.
- A loose puck falls off the end when its center does, and a compound when its clasp does. A puck that stops short of the red line is removed, with its partner. Its center is what counts there too.
- A game has four rounds, or three for three players, so that everyone has the last shot equally often. Players who tie share the win.
- Start refuses two names that are the same, ignoring case and spaces at either end. A blank name counts as its seat's color. Players who were saved with the same name still load.
- The word book counts each time that a person, and not the computer, forms a compound, even one that doesn't last.

The game, the players, the word book's counts and the two switches are saved in the browser:

- A reload, or a later visit, goes on with the saved game, and later rounds deal what they would have dealt with the same word book. The aim isn't kept, and a computer that was lining up chooses afresh.
- A reload never undoes a shot, plays one twice, or changes how one ends. A shot counts once it's let go, in the word book too, so a reload while pucks are sliding shows the table as they end up. The one exception is a seed's game that isn't saved yet.
- Each address shows its own game. While saving works, the browser's Back and Forward show what a reload of that address would, and never undo a saved shot.
- Start and Play again replace the saved game at once, and take any seed out of the address.
- An address such as `?seed=7` fixes a game's deals, whatever the word book has. It goes on with the saved game if that began from the same seed. Otherwise it starts that seed's game, which is first saved when a person shoots in it or presses Next round. Until then a reload starts it afresh, even if the computer has shot.
- Opening an address never replaces the saved game with another until a person plays there.
- Two tabs each play on undisturbed. The one that last played a shot or started a round has the save, except that the computer can't take it from another game in a tab where no person has played.
- If there's no save, or it can't be read, a new game starts, and is saved at once unless the address has a seed.
- If the browser won't save, the game still plays, and a notice says so, clear of the sliders and Slide. The older save is dropped, so a reload starts a new game until saving works again.
- A browser that's killed can lose its last minute of saves, which a page can't prevent.

## The wanted compound

These always hold:

- A wanted compound is one that the word book hadn't counted when its round began, and both of its halves are in that round.
- Being wanted changes nothing about how a compound couples, who owns it or what it scores.

And this is how it goes:

- Each round, and each attempt at a daily table, names one such compound, as in "Wanted: sunflower", whether Hints is on or off. A round that has none names none, and plays as usual.
- If the usual deal has none and the book isn't complete, the round is dealt again around a compound that the book lacks. Its second half starts on the table, and the first person to shoot in that round holds its first half. If every seat is the computer's, the first shooter does. A usual deal that happens to have one stays as it is.
- Nothing is dealt in to a daily table, or to a game that began from a seed in the address, even if it's continued at the plain address. Those are the same for everyone, so such a round may name none though the book isn't complete. Nor is it to a game that was saved before compounds were wanted, since its save doesn't say whether it began from such a seed.
- It's chosen as the round begins, and stays for the whole round, through a reload too, even if the book counts it elsewhere meanwhile. An attempt begins when its table first opens, or at *Try again*. Until a seed's game is first saved, a reload chooses afresh, and names the same one unless the book has since counted it.
- Once a person forms it, with its halves in that order, and that shot has stopped, the line reads "Found: sunflower" for the rest of the round, even if the compound doesn't last. If the computer forms it, it's still wanted. *Show par* leaves the attempt's line as it is.
- A round or an attempt that was saved before compounds were wanted names none.

## The daily table

*Daily* opens a short puzzle for one player, which is the same for everyone on that date.

- It's today's by the device's date, at an address such as `?daily=2027-03-01`. Earlier dates from 2027-01-01 open by address. Any other value opens today's, says "There's no table for that date.", and is replaced in the address by today's date. A seed beside it is ignored. Midnight never changes an open table.
- It's one round with 16 different words, of which you hold eight. The table has four loose pucks, and two compounds of Webster's, each worth 2 or more. All start still, 400 or more along the table, and touching only a coupled partner. Each puck on the table has a partner in your hand, so either of Webster's compounds can be stolen. Webster never shoots.
- Shots, owners, hints, news and the word book work as in a game. After eight shots, you score your compounds' points less Webster's, which may be negative.
- No word is in more than 73 of 2027's 365 tables.
- A table opens within two seconds, and shows its date and its par, which is from 10 to 20. Par is a score that can be reached, and not the best that can.
- A date's first attempt to finish is its result, and no practice, reload or other tab changes that. Any other attempt is marked "Practice", and *Try again* starts one.
- The streak is the number of consecutive dates, ending today or yesterday, that have a result whose first shot was played on that date.
- A finished attempt shows its score, par, the date's result and the streak. *Copy result* copies the date, the result, par and the table's address. If the browser refuses, the text is shown to copy by hand.
- *Show par*, which only a finished attempt offers, plays eight shots from the opening table that score par. It lists them as the sliders would show them, and the list stays up, through *Try again* too, until the table is left or reloaded. It can be stopped, and counts toward nothing, not even the word book.
- Each date's attempt is saved by the rules for a game, apart from other dates and from the game. One that can't be read starts afresh, and results stay. If the browser won't save, the table still plays and saved results are kept. A new result then lasts until a reload, and is saved with the next shot that can be.
- A browser has no lock on its storage, so of two tabs that finish within a few milliseconds, either may have the result. Both then show the same one.
- The ordinary game waits meanwhile. *Back to game* returns to the saved one, at the plain address, and the browser's Back and Forward move between them too. New game's Start also leaves the daily table, and keeps its attempt.

## What's proved, and what's only tested

These are proved, for every input:

- **Words.** Two pucks couple only if their words are an entry, and no puck is ever in two couplings.
- **The deal.** Each of a round's 16 pucks starts in just one place, four on the table and the rest in equal hands, and has a partner among the others. That no word comes twice, and that the opening pucks lie apart, is only tested.
- **A shot** is accepted exactly when the round is waiting for one and the puck is in the shooter's hand. That puck leaves the hand for the table, at the shot's place and speed, and no other puck or hand changes.
- **A hit.** If two pucks close at 700 or more, just their couplings break, and otherwise none does. They then couple exactly if both are loose and their words are partners, with the faster one's word first if that's an entry. Every touching pair is found, but that each is then given its hit is only tested.
- **Owners.** A new compound is the shooter's, and forms only where its halves have just hit. An old one stays its owner's unless a puck hits it hard, or it's removed because a half is out of bounds. So a rail never breaks one.
- **Out of bounds.** A loose puck falls once its center reaches the end, and a compound once its clasp and either center have. Sweeping removes exactly the pucks whose centers are short of the red line, and their partners. No puck is lost unless it's out of bounds, or a puck that it could couple with is. That those two were really coupled, and that sweeping waits for the table to be still, are only tested.
- **Turns.** The shooter doesn't change while pucks are sliding. The turn passes to the next seat once the table is still and swept, and a round ends exactly when every hand is then empty. Each round starts one seat further on, and a game is over exactly when its last round is.
- **Scores.** A compound is worth the points of the zone that its clasp is in. A player's points for a round are the sum over their compounds, and their total is the sum over the rounds that have ended. Starting the next round changes no total. The winners are exactly those whose total nobody beats, each named once. That a shot leaves earlier rounds' points alone is only tested.
- **A saved game** is never in the middle of a shot, and has a player for each seat. Playing a shot on it takes just that puck from the shooter's hand and passes the turn by one seat, with the same players, seed and round number.
- **The wanted compound** is an entry that the word book hadn't counted when the round began, and both of its halves are in that round. A round or an attempt names none only if it has no such entry. No shot changes which is wanted, and it's found exactly when a person's shot has coupled its halves in that order. Whatever is wanted, a shot in a game leaves the same table, owners and scores. That this last rule holds on a daily table is only tested.
- **Dealing one in.** Every round of a game names a wanted compound unless the book is complete, or the game came from a seed in the address or from an older save. Any round that isn't the usual deal has the wanted compound's second half on the table, and its first half in the hand of the first person to shoot, or of the first shooter if all are the computer. The book never changes a daily table or a seed's first deal. Telling which games those are, that the book doesn't change a seed's later deals, and that a usual deal stays if it has a wanted compound, are only tested.
- **Names.** The check that Start uses passes exactly when no two seats have the same name. That it ignores case and spaces at either end, and that a blank name becomes a color, are only tested.
- **A daily table** is dealt with 16 words that each have a partner among the others, a hand of eight for the only player who shoots, and two compounds, both Webster's. The rules above for words, shots, hits and owners hold there too. The score is the sum over your compounds less the sum over Webster's. That the four loose pucks are on the table, where the pucks lie, that the words differ, how often a word comes, and that the par shots score par, are only tested.
- **A daily result.** A finished attempt becomes its date's result exactly if there's none yet, and changes no other result. Copying the attempt's score and its timing into that result, and marking later attempts as practice, are only tested.
- **The streak.** An attempt's first shot alone decides whether it was begun on the day. Given the dates whose result was begun on the day, the streak is exactly their unbroken run back from today, or from yesterday if today isn't one. Finding those dates is only tested.
- **Dates.** No address opens a table for a date after today, or for one before 2027 unless that's today. That each date in between opens its own table is only tested.

Several of those proofs stop at the same places, beyond which things are only tested:

- **What the page gives the rules, and does with their answers.** That's reading the word list, turning the controls into a shot, keeping the word book's counts, telling today's date, obeying the check on names, and when the wanted line changes.
- **Saving.** No proof covers writing a save, reading it back or sharing it between tabs, or which game is shown after a reload, Back or Forward.
- **Geometry.** The proofs use the game's own sums for touching, speed and direction, so they wouldn't notice a mistake in those.
- **The record of a shot.** As a shot plays, the game lists each hit, split, coupling and lost puck. The rules for owners, for lost pucks and for finding the wanted compound trust that list, as do the news and the word book. It's proved to have every hit that's given, with its true speed, and every lost puck. That it has nothing false, and that its splits and couplings are right, are only tested.
- **Panics and hangs.** A proof says nothing about a call that panics or never ends.

The limits on a shot, on the number of players and on par are checked as the page runs. So is every save as it's read: each compound must be an entry and some player's, each puck must have at most one partner, have a possible one and be in one place at most, and a wanted compound must be an entry with both halves in the round. A save that fails isn't used.

The rest is only tested: how pucks move, the word list's shape, the computer, and all that the page shows, saves and does.

- Pucks are set down just either side of each limit, for the zones, the end, the red line and a hard hit.
- A referee with its own book of compounds watches generated rounds, and has to agree with every owner, announcement and score, and with what the news says was split, made and taken. It checks each hit and each lost puck against where the pucks were a step earlier.
- Generated games check that each shot stops within five seconds, and that pucks end up inside the rails, without overlapping, and with no loose partners touching.
- Generated games are written and read back after every shot, and have to match one that never was. A whole game on the page is reloaded during and after every shot, and has to match one in another browser.
- Every daily table of 2027 is checked against the rules, and has its par shots played. How long a table takes to open was measured by hand in Chromium: over 2027 and 2028 it's about 0.1 s, and 0.3 s at most, or 0.8 s to load the page with a processor four times slower.
- Each of the 495 compounds is tried as the only one that the book lacks, and has to be in a deal of 16 different words.
- Generated runs of addresses, reloads and shots, with the computer in any seat, check that only a person's play replaces the saved game.
- Page tests cover addresses with seeds and dates, midnight, time zones, a refused copy, two tabs, damaged saves and a browser that won't save.
- Plain Chromium keeps a page alive once it's been left, and the page tests' browser doesn't. So test/history.mjs drives Chromium itself, Back and Forward among games and daily tables, and each stop has to match a new tab.
- Page tests play with the pointer, a finger, the sliders and the keys, and read back the scores and the drawing, for two players and for four.
- Swipes are tried just either side of a finger's limits, on phones both ways up, and three fingers are put down and lifted in random orders. Touch is emulated, and no real phone has been tried.
- The hands, the news, the wanted compound, the sliders, the results, par's list, the notice and the dialogs are measured in windows from 360 by 640 and 568 by 320 up to 1920 by 1080.

Tests run the sound's code, but nobody has listened to it. The list was written by hand, and hasn't been checked against a dictionary.

## The files

They're in site/src. Tests and styles sit beside the file that they're for, fit.tests measures the whole page, touch.tests plays with fingers, and wanted_line.tests plays for a wanted compound.

| Part | Files |
|-|-|
| Words and their rules | word_list, lexicon, couplings, deal |
| Physics | vector, motion, layout, board, fair_play (what its claims allow, and the referee) |
| Play | shot, round, contest, checkpoint (what's saved), wanted, players, planner (the computer), sling (a drag), forecast (the dotted line), report, wording |
| The daily table | daily_deal, par (the search for it), puzzle (a date's table), attempt (what's saved), ledger (results and the streak) |
| The page's state | game, daily, address, copier, dragging, keys, screen, preferences, sound |
| The table's drawing | stage, surface, pucks, guide, effects |
| The rest of the page | app, scores, news, controls, results, daily_results, par_list, save_notice, setup, help, word_book |

The first four rows have no vars or views.

Most page tests play on one table, which helpers.tests puts in as a saved game, so a change to the word list doesn't disturb them. A save is checked against the list, so after such a change `stet check` asks you to vouch for old saves, and prints the command. Adding an entry is safe. Removing one makes a save unreadable if its round relies on that entry.

A daily table and its par are worked out from the date as it opens. So a change to the word list, the physics, daily_deal or par gives every date another table, and a test of March 1's fails to warn of that. Saved attempts would then start afresh, and results would stay, beside a different par.

The page uses Stet's look, icons, dialogs, tooltips, shortcuts and data table. It leaves out these parts:

- extra/gestures makes motions for panning and zooming, and a shot needs the point where a pull began.
- widgets/toasts would stack up a notice for every shot, where one line above the table does.
- extra/data_table draws the word book, but not the results, which are a short list with nothing to sort, or par's shots, which are in the order that they're played.
- Stet's own notice that saving failed knows only of slots, whose keys are fixed, and each date has keys of its own. So the page draws one notice for both.
