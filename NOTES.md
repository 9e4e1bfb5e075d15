# Notes

## Open questions about the spec
None.

### Decided
SPEC.md is a short brief, and the owner has settled these.

- **A game ends.** A season lasts 360 days, the most territory wins, and then a new hillside opens with every spring free.
- **A layer that came from mixed water was supplied by whoever gave the most of its minerals.**
- **Chipping doesn't erase the past.** It uncovers older stone, which can change the owner. But a core sample still lists what was chipped away.
- **Anyone may join, even several times,** until the six springs are taken. A spring that's left untended isn't freed until the next season.
- **A dried puddle leaves its color for that day.** Colors mix before evaporation, so a puddle's last litre tints a stream that reaches it, and can outweigh a trickle.
- **A restart begins the day again.** So a server that restarts more often than `--day` never reaches a dawn.
- **A guest who reads nothing may be dropped after 9 seconds,** with no goodbye and even when there's room, if they aren't watching and have asked for more than the network's buffers hold. A slow reader can look the same, and has to be answered, so a server with room waits a minute.
- **A guest who hasn't finished a first line may give way in under 5 seconds,** when a full server has more than three such new connections.
- **A full server may cut short a guest who has kept it answering for 5 seconds without a pause,** if they aren't watching, since queued lines may look like new ones.
- **A stream that crosses a spillway colors the pool.**
- **Holding a spot with a move, and taking it back before dawn, is allowed and free.**
- **A flood of new connections may push out a player who hasn't yet sent their key.**
- **A nearly full server limits the connections from one Internet address,** players' included.
- **A backup is restored only while the server is stopped.**

## Rules that must always hold
1. No water appears or vanishes. All that the springs gave is stored, has evaporated or has drained away.
2. A pool has one level, even when it was two pools yesterday, and it never stands above its rim.
3. A pool spills only once it reaches its lowest outlet. Water never runs uphill.
4. A spot belongs to whoever supplied its top layer of stone, and its core never forgets a past owner.
5. Thinner water never leaves less stone than thicker water with the same minerals.
6. Only I can spend my effort, and nobody gets a move without paying for it.
7. Once the server has confirmed my spring or my move, a crash doesn't lose it.
8. No more than 32 guests watch at once, and no place is ever lost, however its watcher leaves. A guest is a connection that tends no spring this season.
9. Guests who only watch or sit silent never keep me from my spring. With 128 files, their backlogs don't hold me up for over 10 seconds, whatever they've queued and however they read.
10. A forecast comes true. If just its moves are made that day, and nobody joins or moves again, the map and everyone's spots on its day are exactly as it showed. An `undo` counts as moving again.
11. Trying never changes the game, or anything that anybody is told afterward.
12. A plan is made and paid for whole or not at all, even if its `do` meets a rival's move, a dawn or a crash, or an `undo` meets another `undo`, a dawn or a crash.
13. Twenty clients repeating `try 60` don't stop the dawns, or keep my move waiting over two seconds.
14. Once an `undo` is confirmed, its moves are never made, even after a crash.
15. An `undo` gives me back just the effort that I paid, once, and never for a move that's made, even if it meets a dawn.
16. Whoever opens a season gets a whole day 0.
17. A key works on four connections at most. With 128 files, a rival's silent connections don't keep me from my spring for over 10 seconds.

## Other rules that a player would notice
### Water
- A spot is a square metre, so a litre is a millimetre of depth. The sides and the top are walls, and the river runs below row 20.
- Running water goes by a pool's surface, as it stands after the day's evaporation. All that arrives together goes the same way, even if that raises the pool above another neighbor.
- Neighbors or rims that tie for lowest share the water evenly, as far as whole litres allow. Water that arrives on a rim itself goes to that spot's lowest neighbor.
- A spot has a current only where its water falls to a lower surface. One that's level with the pool that it feeds is just awash, and gets stone as calm water does.
- Water that's too little to raise a whole pool by a millimetre counts as stored, but doesn't show as depth.
- Running water crosses the whole hillside in a day, and doesn't evaporate.
- A spring that nobody has taken is dry. One that's under a pool still flows.
- All of a pool has the same mix of colors, and so do streams that touch at one level.
- Minerals fade by 1% for each step down and each day in a pool, so the fresher of two equal streams supplies more.

### Stone
- Stone sets 4 mm at a time. If colors tie for the most of it, the spot's owner keeps it if they're among them, and otherwise whoever joined first takes it.
- `look` leaves out a color whose share of the water, or of the next stone, rounds to 0%. That color still counts, so the shares shown needn't add up to 100%.
- A twig or a notch clears the crust that hadn't yet set there.
- A notch cuts twigs and bedrock as it does stone, but is refused if it would reach the river's level.

### Moves and seasons
- A move can be made anywhere, and everyone sees it on the map before dawn (in place of the spot's other mark). A spot has at most one move due, and the first to ask gets it.
- Until dawn, only a move's maker can take it back, from any connection that has their key. The spot then has its usual mark, anybody may work there that day, and later forecasts leave the move out.
- An `undo` of a plan lists its moves in their order, a line each, and then the effort. For a single move, or a `do` of one, it's all on one line. Moves that are due in a game that was saved without its plans count as single.
- `undo` gives the first of these refusals that applies, and then changes nothing: the wrong words, a bad spot, having no spring, the season being over, and having no move due there (which is also the answer for somebody else's move).
- Springs are given out from the middle: rust, jade, gold, blue, plum, teal. A player can join on any day before the last.
- Days pass only while the server runs, and only once somebody has joined. A day that can't be saved doesn't happen. No command tells the time of dawn.
- Players who tie for the most spots share the win. The finished hillside is on show for 15 days, and after that only its standings are kept, for one season.
- Each season's number decides its hillside, so season 1 is the same on every server.

### Plans and forecasts
- A forecast starts from the game as it was saved when the server took up the command, with everyone's moves that were due. It holds no spot for me, and a dawn or a rival's move may come before its reply does.
- A forecast that would pass day 360 is for day 360.
- A forecast lists the players in the order of that day's `score`, and the spots that I gain or lose by row, then column.
- `try` and `do` give the first of these refusals that applies: the wrong words (which includes over 10 moves), DAYS that isn't digits worth 1 to 60, a bad spot, moves from someone with no spring, nobody having joined, the season being over, too little effort (only for `do`), and the first move from the left that can't be made.
- That move's refusal names its spot, and says that it's in the plan twice, or else that someone is working there (even if that's me), or else that a notch would reach the river.

### Connections
- A name is 1 to 16 ASCII letters or digits. Commands, spots and names ignore case.
- A fifth connection to take a key ends the one that has had it longest, with "Sorry, your key is in use on too many connections. Goodbye." That one finishes a command that it has begun, and begins no other. Resuming with the same key again changes nothing, and a connection stops counting when it ends or takes another key.
- A key lasts for one season. A lost one can't be replaced, even if the connection broke before it arrived.
- A connection is closed after a wrong key, a line of over 256 bytes, or a first line that isn't a command.
- A watching guest's place is freed by `watch off`, by a successful `join` or `resume` (after which they go on watching), and by the connection ending. A guest who was refused a place isn't given one later, unless they ask again.
- When a season opens, a player who was watching takes a free place. If there's none, they're refused once, and stop watching.
- On a full server, a guest who isn't watching gives way to a newcomer after 10 silent seconds, and may after 5. They're told that they've been silent too long, or, if they haven't finished a line, that the server is full. Taking over 5 seconds to finish a line counts as silence.
- Reading isn't talking, and nor is a line that arrives before the one ahead of it has been answered. After 5 silent seconds, a full server sends away every guest who isn't watching and has had lines or replies outstanding in the last 3. It doesn't wait for a newcomer. They're told that they've been silent too long, and their other lines go unanswered. One whose `join` is being saved stays if it succeeds.
- A connection that's sent away for its backlog or its key has a second and a half to catch up in reading, or it may miss the goodbye.
- A guest who isn't watching is disconnected after 30 silent minutes, and a player becomes a guest when the next season opens. Anyone is disconnected who takes over a minute between the start of a line and its end. A watcher who falls behind skips to the latest map, and any client that reads nothing of what it's sent for a minute is dropped. That time only starts once the network's buffers are full, and the system reports reading in large steps, so a few KB a second may look like nothing.
