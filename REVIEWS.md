# Reviews

## 2027-01-08, after Wash
Places are in centimeters from the table's center, with y downward. Each case starts on a fresh table with Demo off.

### One bug: Wash washes the piece beside the one that's pressed
- **Input.** In a window of 1280 by 800, take the polyester sock at (−44, −14), carry it by way of (−44, 10) to (−44, 27), hold it there for a second and let go. It lies across the wool scarf, and their tags read −75 and +75. Wait three seconds, and sew the sock from (−42, 14) to (−45, 27). Choose Wash, and click the scarf's yellow diamond at (−52.5, 26), just left of the sock. The pixel there is the scarf's.
- **Right answer.** The scarf is washed, and the sock keeps its charge, seam and place. "A press with Wash washes the top piece where it lands", and only the scarf lies there.
- **What it did.** It washed the sock, which lost its charge and its seam and went back to its place. The scarf kept its +75. Nothing can undo that.
- **Also seen** with clicks on the scarf at (−34, 35.5) and (−21, 29), and on the scarf at (−15.5, 29) beside the balloon of the ticket's case 1, which washed the balloon. The band that goes wrong reaches up to 2.4 cm beyond a sock's outline, 2.1 beyond the balloon's and 1.75 beyond a scarf's. So a narrower strip of a lower piece can't be pressed at all.
- **On bare table too.** A click at (−44, 18.5), above the wool scarf, washes it and chooses Drag, though "a press on bare table washes nothing". The owner may want that much slack where there's no other piece.

### For the owner to decide
1. **Closing the photograph can wash a piece that can't be seen.** Rub the balloon on the wool scarf, let go, choose Wash, open Photograph and press it at (−60, 25). The photograph closes, and the scarf's +1,015 is gone, as any seam would be. Should a press that closes the photograph wash anything?
2. **A piece that another hand holds is washed but doesn't go back,** even once it's let go. README.md says so, but the ticket says that a washed piece goes back, with no exception.
3. **A washed piece can pick up charge at once.** In the ticket's case 5, carry the sock in half a second and wash the balloon just as the sock is let go. The sock slides 1 cm more, and leaves the balloon with +20. A quarter of a second later it leaves none.
4. **A very quick stroke of the needle jumps.** If one move of the pointer clears a sock that lies on a scarf, the seam runs under the sock and leaves it unsewn. A stroke from (−44, 5) to (−44, 45) in two moves crosses the wool scarf and sews nothing. In three moves it sews.

### To try on the real table
These two showed only with input that I scripted, so they aren't counted as bugs.

- **A pen may not work the buttons.** Chromium's simulated pen sends no touch events, and works them. When I sent a pen's pointer events along with touch events, as a tablet's stylus may, the button did nothing and canceled the `touchend`, which would stop the click.
- **The mouse's hand stays pressed if its release is never reported,** as may happen when a right click opens a menu in the middle of a drag. It stayed so while the mouse moved with no button down, until the next click.

### Tried, and found nothing
- **On the page, in Chromium with a software GPU:** 350 random moves of three fingers, the mouse, the keyboard and the buttons, with the totals and tags adding up after each. Washing a pair that had sparked, washing again and running the demonstration, after which Save gave the same file. Shrinking the table to nothing and back. Two mouse buttons at once, and a release off the table. Thirty windows from 320 by 568 to 3840 by 2160, where the only flaw was that the totals' box is 2 pixels too wide at 568 by 320.
- **On the world without a page:** 150 random games of three hands with every tool, which all came to rest. 400 two-handed pulls, which never stretched a piece by more than 9.1%. Every pair of unlike pieces rubbed hard and peeled, fast and slowly, which always sparked. Two hours of the demonstration, which sparked in every minute.
- **Not tried:** a real GPU, touch table or pen, any other browser, and the sound.
