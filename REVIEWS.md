# Reviews

## 2027-01-08, after "Take it back" (71c3344)

**No bug found.**

### For the owner to decide

I saw each of these. README.md gives the first three as intended, apart from the deposit that can't be saved.

1. **Should a roll that's taken back keep a coin that it knocked in?** The ticket says "as though I hadn't made it". But a coin on the seat that falls into a crack after that roll began stays banked, and counts toward the stars. So a player can knock one in, lose the roller, and roll it again. In random play, 4 of 575 take-backs kept a coin in this way. The money added up each time.
2. **Should a coin that stops, and slides straight into a pocket, bring the offer?** On Monday, lead the dime at once to (220, 30) on the seat. It comes to rest, and 1.3 seconds later the sofa says "The dime rolled into Walt's pocket", just as it does of a lost roll. There's no offer. In random play, 2 of 2,350 coins at rest were lost within a second, one after a tenth of a second.
3. **Should the page say when a result can't be saved?** With the browser's storage full, finish Monday with $0.05. The ending says "A new best for Monday!" and the guide lists it, with no warning. After a reload it's gone, as a star and the day that it opened would be. A deposit that can't be saved does bring a notice. It's lost at a reload too, and the balance then goes from $10.18 to $10.13 with no warning.
4. **Should "Take it back" work while another finger is down?** On a phone, keep the finger that led the coin on the seat, and tap the button with another. Nothing happens until the first is lifted and the button is tapped again. After the last coin there are only 2.4 seconds for that.
5. **Should the help open at its top?** At 320 by 568 and 844 by 390 it opens scrolled down to "Carry on". On the second, only the list of keys shows, with the instructions above it out of sight.

### What I tried

All but the last was on the built page in Chromium.

- **Taking back:** at once and in the next show, twice, with Caps Lock, with a lean button held, and behind the help, the guide and its question. The button is clear of the seat at 13 window sizes, with the savings warning showing.
- **Double taps** on "Take it back", up to half a second apart, and on "On to Friday". Also on the guide's Play and Close and on "Carry on", at sizes where the second tap lands on Roll, "Take it back" or the question's Start. None spent a coin, the take-back or the evening.
- **Saving:** a browser killed a second after a star, which kept the star and the balance; deposits and results that can't be saved; a spoiled hoard; and 2,000 and 20,000 deposits. Both loaded in under a second with the right balance. With no GPU, the ending's opening animation took 0.2 and 1.6 seconds a frame.
- **23 evenings of random presses and keys,** with the balance checked against Tonight at each step, against the ending's list, and after a reload.
- **700 random evenings on the rules,** over all seven days, with 5,675 rolls. Every roll ended, the longest after 25 seconds. Every coin was accounted for, and each take-back restored the sitters, the purse and the choice.

### What's called proved

In a scratch copy, these slips all passed `stet prove` together. None is in the program, and I didn't run the tests on them. README.md now says where each proof stops.

- Mute saves a result for Saturday, and an empty hoard.
- The page keeps a copy of the evening, and goes back to it any number of times.
- Choosing a coin reopens an evening that's over.
- A take-back that keeps a banked coin sends another coin on the seat sliding.
- A show's crumbs slow a coin everywhere, over the cracks too.
- No warning of a move comes when it should.
- No sitter ever notices a coin.
