# A Coin Comes to Rest

The sofa has been saving for years, and it would like one more deposit. This is a game on a 2D canvas. Over an evening of television you roll nine coins across the cushions, past Gran, Walt, Pip and the cat. Then you see the sofa cut open, with its hoard inside.

    stet run --watch    # serves it at http://127.0.0.1:8080
    stet test           # the page tests need Chromium
    stet release        # writes the site to site/dist

It's written in Stet, whose pages are experimental, and has only been tried in Chromium.

## How to play

Choose a coin, and pick your moment. Press and hold on the seat, and the coin rolls off and leans toward your pointer. Or roll it with Space, and hold ← or → to lean it to its own left or right. The dots show where it's going, if the lean stays as it is and nobody shifts. P pauses, and M mutes.

- A gold crack is a slot. Roll along it, or cross it slowly. The sofa holds one open, and another opens behind anyone who leans.
- A slow coin turns tighter, wobbles, and then rattles to rest. A valley gives it speed, but may end in a pocket.
- The patch of light in front of a sitter is what they can both see and reach. A hand goes for where the coin is heading, so swerve.
- Sitters are in the way, like the back and the arms. A rolling coin is held at their side, slowed and tipped away, and a sliding one stops there. Someone who sits down on a coin eases it aside.
- A coin at rest stays on the seat, and still counts if a later one knocks it in.

## The rules that it keeps

**A coin's turn always follows from its lean, size and speed.**
- Proved: in every tick of a roll, the heading changes by just what one law gives, which is lean divided by radius and speed. Not even a slope or a bump turns it in any other way. A coin never turns against its lean, and a slower or smaller one turns at least as fast.
- Only tested: how the controls, slopes and bumps change the lean and speed, that a coin travels along its heading, and the last spiral.

**A sitter grabs only for a coin in view and within reach.**
- Proved: in every tick that a hand is reaching for a rolling coin, and at the moment that one catches it, the coin is in that sitter's view and reach. Nobody catches a coin with their eyes shut, from behind their head, or without reaching first.
- Only tested: the angle of the view and the length of the reach, which way each sitter looks, and that anyone grabs at all.

**The sofa's balance is exactly the value of the coins that fell into its cracks.**
- Proved: the balance is the face value of the coins in the hoard. When the hoard is told how a coin ended, it gains that coin if it was banked, and is otherwise unchanged. A coin is only banked over an open crack. The money in the purse, on the seat and gone from it always adds up to the evening's stake.
- Only tested: that the page tells the hoard of each coin just once, and saves it, with two tabs open too.

**A coin on the seat is never inside a sitter, the sofa's back or an arm, and never jumps.**
- Proved: after every tick, each coin on the seat, rolling or flat, is at least its radius from the back and the arms. Its middle is outside every sitter, to within a thousandth of a unit, even one who's sitting down or getting up.
- Only tested: that a coin moves no more than 2 units in a tick, that its place is always a number, where the sitters' bodies are and how wide, which side a coin is held at, and that the dots and the picture agree.

Also only tested are that every evening ends, that any coin can reach the crack in any show, the controls, the figures on the page, and chosen pixels of the picture. No test listens to the sound.

## Where the brief was silent

- The sofa starts with 166 coins, worth $10.13, which fell in over the years. The hoard is saved in the browser at each deposit. A reload keeps it, and starts a new evening.
- Sitters ignore a coin that's lying flat, and a flat coin drops into any open crack that it slides over.
- A sitter stops a coin at its middle, so its rim sinks into them. In the corner between a sitter and the back, it's the sitter who slows it and tips it away. A coin there is drawn behind them, and can be mostly hidden.
- The cushions give back more speed than they take, and drag grows during a roll so that it ends.
- A narrow screen shows part of the sofa, and follows the coin.

## The code

site/src/rules has the game, with no vars or views, and evening.stet is the place to start. site/src/picture draws it. The files beside those folders hold the page's state and views.

The page uses Stet's look, icons, dialog, shortcuts and data table. It leaves out toasts, since the sofa's remarks have a line of their own that doesn't cover the seat. The keys that lean aren't shortcuts, since they have to be held.
