# Reviews

## 2027-01-07, at 0913289
One bug, which needs a full server. I found no wrong answer, lost move or panic.

### Bug: silent guests with queued forecasts can keep a player out
**Input.** Start the built server under `ulimit -n 64`, which is room for 40 connections.
1. Six players join, and the sixth quits.
2. 32 guests send `watch on`.
3. Three more guests each send `try 60\r\n` 20,000 times, in one write. They send nothing more, and read their replies as they come.
4. The sixth player tries to connect once a second.

**The right answer.** The player gets in within 10 seconds, and a guest is told that they've been silent too long. NOTES.md says that silent guests never keep me from my spring (rule 9), and that queued forecasts don't keep a guest's room past 5 seconds. README.md says so too.

**What it did.** The player got "Sorry, the server is full. Goodbye." for 91 seconds, and for 88 in a second run. No guest gave way until all 20,000 of its forecasts had been answered.

It depends on the line. With `try 60\n`, which test/crowd.py sends, the player got in after 5 seconds, but `try 10\n` kept them out for 18. It needs no watchers or other players: under `ulimit -n 128`, 80 guests each sent 500 lines of `try 60`, padded with spaces to 256 bytes with the newline, and a newcomer was refused for 27 seconds.

### For the owner to decide
- **Should a stream that only crosses a pool's spillway color the whole pool?** Have three players join season 1 on day 0, and make no move. On day 80 only gold's water runs into the pool at H1, which drains by I1 and J1. Rust's comes down onto J1 and goes straight on to J2. Yet `look H1` goes from "gold 100%" to "gold 50%, rust 50%". So a color can travel upstream, and stain stone there. It follows from NOTES.md's rule that water which touches at one level has one mix, but README.md said that a color reaches only where its own water went.
- **Should a guest who is slowly reading a backlog keep their room?** Forty guests filled a server, each sent `map\n` 10,000 times in one write, and then only read, at about 200 KB a second. A newcomer was refused for 87 seconds. They had been silent for over 10, but they weren't idle. At 10 KB a second they gave way.
- **Should it be free to hold spots against a rival?** Bo sends `do twig K1 twig K2 twig K3 twig K4`, and Ann's `twig K3` is refused. He takes all four back before dawn, and has his 4 effort again. So he can block up to ten spots for nearly all of every day, and put moves that he won't make into her forecasts.
- **Should one key be limited to a few connections?** README.md names this gap. Ann resumed on all 80 connections and fell silent, and 25 seconds later the server was still too full for Bo. Players never give way, so she can keep her rivals out for a season.

### What else I tried
- **Lines:** 40 odd first lines (bad UTF-8, NUL, huge numbers, 256 and 257 bytes, HTTP), a client that closes its sending side, and half a line from a guest, a watcher and a player.
- **A whole season** of random `twig`, `chip`, `do` and `undo` by six players, with about 100 restarts, most of them kills. Effort and twigs matched my own count, and all 34 forecasts that I checked came true. Each time, `map`, `score`, `look`, `core` and `water` agreed for all 500 spots. Then I tried old keys in the next season.
- **Water,** on every day of 8 seasons, from a scratch program. None was left standing beside an outlet. In 5 without moves, a single pool's tied rims shared its spill to within a litre. Two hollows that touch only at a rim each share their own water, so `look` can call them one pool whose rims carry 72 and 24 litres.
- **Load:** 300 clients repeating `try 60`, 100 repeating a move and its undo, and floods of `map`, `look` and blank lines. Dawns kept time, and no move waited 0.1 seconds.
- **The data folder:** a second server is refused, and a link to it works. An emptied journal is refused. One that's cut partway opens without what followed the cut, and the log says so.
- **Not tried:** the listener's cap for each Internet address, which doesn't apply on loopback.

## 2027-01-07, a second review, at ee96d06
One more bug, which also needs a full server. I found no wrong answer or panic. The code hasn't changed since the review above, so its bug is still open.

### Bug: silent guests with queued joins can keep a player out
**Input.** Start the built server under `ulimit -n 1024`, which is room for 704 connections.
1. Six players join, and the sixth quits.
2. 699 guests each send `join x\n` 8,000 times, in one write of 56 KB. All of it has arrived within a second, and they send nothing more.
3. The sixth player tries to connect once a second.

**The right answer.** The player gets in within 10 seconds. NOTES.md says that a guest who isn't watching gives way after 10 silent seconds, and that silent guests never keep me from my spring (rule 9).

**What it did.** The player got "Sorry, the server is full. Goodbye." for 36 seconds, and for 39 in a second run, while the guests read their refusals. With guests who read nothing it was 31 seconds, and 45 to 50 on a game at day 100. With `quit x\n` as the line, which is refused too, the player got in after 6.

It breaks the same rule as the bug above, but needs no forecast and no slow reader. It's milder with room for 80, where I saw at most 14 seconds.

### For the owner to decide
- **Should silent guests who reconnect be able to push out a player who is typing their key?** With room for 40, 80 guests sent nothing, and each reconnected a second after it was closed. A player who took a second to send `resume KEY` was greeted, and then told that the server was full, in 14 of 15 tries. Taking 3 seconds failed in all 15, and sending it at once never did. You've decided that a new connection may give way in under 5 seconds, but here that defeats rule 9 for anyone who plays by hand.
- **Should day 0 be a whole day, and should players be told when dawn is?** With `--day 5s`, Ann was the first to join, 4.8 seconds after the server started, and sent `twig K4`. Half a second later it was day 1, and `undo K4` was refused. No command says how much of a day is left.

### What else I tried
- **267 seasons on one server,** with the same 16 connections, one to six players, and twigs or notches heaped on a few spots in the top and bottom rows. No day failed, no watcher got a map twice or out of order, and last season's standings were right. Memory stayed near 12 MB, and the data under 6.
- **600 forecasts with moves.** The counts and the lists of gains and losses matched the maps. Color and the order of the moves made no difference.
- **30 shutdowns while busy** with queued moves, undos, forecasts and a join. Each player was told goodbye, and what was saved was just what had been confirmed.
- **Older saves,** from 59dacb4 and fe3d7d0, at four points in a season. Each opened with the same cores, scores and water account, and a move that was due could be taken back.
- **A disk that refuses writes.** Moves were refused for nothing, and the game went on once it could save.
- **The data folder changed while in use.** If it's removed or swapped, moves are refused and the log says why, though one move just after a swap was confirmed and saved in the old folder. A backup that's copied over the live files isn't noticed: moves are still confirmed, and the next start refuses the journal as damaged. So stop the server before restoring one.
- **Connections:** a `join` followed in one write by a line that ends the connection (the key still arrives), half a line held across dawns, 700 idle connections on a key that's busy, and floods under a 64 MB memory limit. Dawns and a player's moves went on through those crowds.
- **Still not tried:** the listener's cap for each Internet address. By `stet doc listener.Options.max_per_address`, an address that holds half of the room gets no more once three quarters is taken. So 30 watchers in one office might keep a player there out of a server with room for 40.
