# Compound Word Shuffleboard

Slide word pucks down a table. When *sun* touches *flower* they couple, and slide on as one lopsided *sunflower*. A hard hit with *pot* can split it, and leave your rival with nothing and you with a *flowerpot*. Two to four can play on one device, and the computer can take any seat at one of three levels.

It's a web page of HTML and SVG, written in Stet. Stet's pages are experimental, and this one has been tried only in Chromium.

    stet run --watch    # serves it at http://127.0.0.1:8080
    stet test           # runs the tests, some of them in Chromium
    stet prove          # proves the claims
    stet release        # writes the site to site/dist

## How to play

Pick a word from your hand, pull back anywhere on the table, and let go. Tap behind the red line to start from somewhere else. The sliders and the keyboard can do the same, and *How to play* lists the keys. A dotted line shows the puck's path as far as the first puck that it will meet. *Hints* marks partners and says what that hit will do, and the *Word book* has all 394 compounds.

## The rules that it keeps

From the brief:

- Two pucks couple only if their words make an entry in the list.
- A puck has at most one partner.
- A compound belongs to whoever last formed it.
- Every dealt puck has a possible partner in that round.

Where the brief is silent, these were decided:

- A round has 16 pucks. Four start on the table, and the players share the rest. Everyone can see every hand.
- Whatever forms during a shot is the shooter's, even if their own puck isn't in it.
- If both orders are entries, as with *houseboat* and *boathouse*, the faster puck's word leads.
- A hard hit between two pucks breaks the couplings of both, and then those two couple if they can. A rail never breaks one.
- When a round ends, a compound scores 1, 2, 3 or 5, by the zone that its clasp is in. A loose puck scores nothing.
- A loose puck falls off the end when its center does, and a compound when its clasp does. A puck that stops short of the red line is removed, with its partner. Its center is what counts there too.
- A game has four rounds, or three for three players, so that everyone has the last shot equally often. Players who tie share the win.
- The players, the word book's counts and the two switches are saved in the browser. A game in progress isn't, so a reload starts a new one.
- The word book counts each time that a person, and not the computer, forms a compound, even one that doesn't last.
- An address such as `?seed=7` fixes the deals of the first game.

## What's proved, and what's only tested

These are proved, for every input:

- No coupling ever joins two words that aren't an entry, and no puck is ever in two couplings.
- Every puck in a deal has another whose word makes an entry with its own, and each is among the opening pucks or in a hand. That no puck is dealt twice, and that the opening pucks are then put on the table, is only tested.
- When two pucks meet, they couple exactly if their words are partners and both are loose, or have just been freed by that hit. A hard hit breaks just the couplings of those two, and a soft one breaks none. Noticing that pucks have met, and how hard, is only tested.
- A new compound is the shooter's, no other compound changes hands, and the shooter doesn't change while pucks are sliding.
- A shot is accepted exactly when the round is waiting for one and the puck is in the shooter's hand.
- A distance down the table is worth its zone's points, and nothing outside the zones. Finding a compound's clasp and adding up the scores are only tested.
- Given the totals, the winners are exactly those whom nobody beats.

The rest is only tested: the physics, the word list's shape, the order of turns, the computer, and all that the page shows and does. Generated games check that each shot stops within five seconds, and that pucks end up inside the rails, without overlapping, and with no loose partners touching. Page tests play with the pointer, a finger, the sliders and the keys, and read back the scores and the drawing. Tests run the sound's code, but nobody has listened to it. The list was written by hand, and hasn't been checked against a dictionary.

## The files

They're in site/src. Tests and styles sit beside the file that they're for.

| Part | Files |
|-|-|
| Words and their rules | word_list, lexicon, couplings, deal |
| Physics | vector, motion, layout, board |
| Play | shot, round, contest, players, planner (the computer), sling (a drag), forecast (the dotted line), report, wording |
| The page's state | game, dragging, keys, screen, preferences, sound |
| The table's drawing | stage, surface, pucks, guide, effects |
| The rest of the page | app, scores, news, controls, results, setup, help, word_book |

The first three rows have no vars or views.

The page uses Stet's look, icons, dialogs, shortcuts and data table. It leaves out these parts:

- extra/gestures makes motions for panning and zooming, and a shot needs the point where a pull began.
- widgets/toasts would stack up a notice for every shot, where one line above the table does.
- widgets/tooltips isn't needed, since the header's buttons show their names wherever there's room, and have a `title`.
- extra/data_table draws the word book, but not the results, which are a short list with nothing to sort.
