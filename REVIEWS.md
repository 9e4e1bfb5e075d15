# Reviews

## 2027-01-07, at 0913289
One bug, which needs a full server. I found no wrong answer, lost move or panic.

### Bug: silent guests with queued forecasts can keep a player out
**Input.** Start the built server under `ulimit -n 64`, which is room for 40 connections.
1. Six players join, and the sixth quits.
2. 32 guests send `watch on`.
3. Three more guests each send `try 60\r\n` 20,000 times, in one write. They send nothing more, and read their replies as they come.
4. The sixth player tries to connect once a second.

**The right answer.** The player gets in within 10 seconds, and a guest is told that they've been silent too long. NOTES.md says that silent guests never keep me from my spring (rule 9), and that queued forecasts don't keep a guest's room past 5 seconds. README.md says so too.

**What it did.** The player got "Sorry, the server is full. Goodbye." for 91 seconds, and for 88 in a second run. No guest gave way until all 20,000 of its forecasts had been answered.

It depends on the line. With `try 60\n`, which test/crowd.py sends, the player got in after 5 seconds, but `try 10\n` kept them out for 18. It needs no watchers or other players: under `ulimit -n 128`, 80 guests each sent 500 lines of `try 60`, padded with spaces to 256 bytes with the newline, and a newcomer was refused for 27 seconds.

### For the owner to decide
- **Should a stream that only crosses a pool's spillway color the whole pool?** Have three players join season 1 on day 0, and make no move. On day 80 only gold's water runs into the pool at H1, which drains by I1 and J1. Rust's comes down onto J1 and goes straight on to J2. Yet `look H1` goes from "gold 100%" to "gold 50%, rust 50%". So a color can travel upstream, and stain stone there. It follows from NOTES.md's rule that water which touches at one level has one mix, but README.md said that a color reaches only where its own water went.
- **Should a guest who is slowly reading a backlog keep their room?** Forty guests filled a server, each sent `map\n` 10,000 times in one write, and then only read, at about 200 KB a second. A newcomer was refused for 87 seconds. They had been silent for over 10, but they weren't idle. At 10 KB a second they gave way.
- **Should it be free to hold spots against a rival?** Bo sends `do twig K1 twig K2 twig K3 twig K4`, and Ann's `twig K3` is refused. He takes all four back before dawn, and has his 4 effort again. So he can block up to ten spots for nearly all of every day, and put moves that he won't make into her forecasts.
- **Should one key be limited to a few connections?** README.md names this gap. Ann resumed on all 80 connections and fell silent, and 25 seconds later the server was still too full for Bo. Players never give way, so she can keep her rivals out for a season.

### What else I tried
- **Lines:** 40 odd first lines (bad UTF-8, NUL, huge numbers, 256 and 257 bytes, HTTP), a client that closes its sending side, and half a line from a guest, a watcher and a player.
- **A whole season** of random `twig`, `chip`, `do` and `undo` by six players, with about 100 restarts, most of them kills. Effort and twigs matched my own count, and all 34 forecasts that I checked came true. Each time, `map`, `score`, `look`, `core` and `water` agreed for all 500 spots. Then I tried old keys in the next season.
- **Water,** on every day of 8 seasons, from a scratch program. None was left standing beside an outlet. In 5 without moves, a single pool's tied rims shared its spill to within a litre. Two hollows that touch only at a rim each share their own water, so `look` can call them one pool whose rims carry 72 and 24 litres.
- **Load:** 300 clients repeating `try 60`, 100 repeating a move and its undo, and floods of `map`, `look` and blank lines. Dawns kept time, and no move waited 0.1 seconds.
- **The data folder:** a second server is refused, and a link to it works. An emptied journal is refused. One that's cut partway opens without what followed the cut, and the log says so.
- **Not tried:** the listener's cap for each Internet address, which doesn't apply on loopback.
