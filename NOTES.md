# Notes

## Open questions about the spec
None.

## Rules that must always hold
1. No water appears or vanishes. All that the springs gave is stored, has evaporated or has drained away.
2. A pool has one level, even when it was two pools yesterday. It spills only once it reaches its lowest outlet, and never stands above it. Water never runs uphill.
3. A spot belongs to whoever supplied its top layer of stone, and its core never forgets a past owner.
4. Thinner water never leaves less stone than thicker water with the same minerals.
5. Only I can spend my effort, and my plan, of one move or several, is paid for whole or refused for nothing. It's then either all made at one dawn, or all taken back and never made, with just what I paid refunded once. That holds even if a move or an `undo` meets a rival's move, another `undo`, a dawn or a crash.
6. Once the server has confirmed my spring, my move or my `undo`, a crash doesn't lose it.
7. A forecast comes true. If just its moves are made that day, and nobody joins, moves again or takes a move back, the map and everyone's spots on its day are exactly as it showed.
8. Trying never changes the game, or anything that anybody is told afterward. Twenty clients repeating `try 60` don't stop the dawns, or keep my move waiting over two seconds.
9. Whoever opens a season gets a whole day 0.
10. No more than 32 guests watch at once, and no place is ever lost, however its watcher leaves. A key works on four connections at most.
11. Guests who only watch or sit silent, and a rival's silent connections, never keep me from my spring. With 128 files they don't hold me up for over 10 seconds, whatever they've queued and however they read.

## Other rules that a player would notice
### Water
- A spot is a square metre, so a litre is a millimetre of depth. The sides and the top are walls, and the river runs below row 20.
- Running water goes by a pool's surface, as it stands after the day's evaporation. All that arrives together goes the same way, even if that raises the pool above another neighbor.
- Neighbors or rims that tie for lowest share the water evenly, as far as whole litres allow. Water that arrives on a rim itself goes to that spot's lowest neighbor.
- A spot has a current only where its water falls to a lower surface. One that's level with the pool that it feeds is just awash, and gets stone as calm water does.
- Water that's too little to raise a whole pool by a millimetre counts as stored, but doesn't show as depth.
- Running water crosses the whole hillside in a day, and doesn't evaporate.
- A spring that nobody has taken is dry. One that's under a pool still flows.
- All of a pool has the same mix of colors, and so do streams that touch at one level. Colors mix before evaporation, so a puddle's last litre tints a stream that reaches it that day, and can outweigh a trickle.
- Minerals fade by 1% for each step down and each day in a pool, so the fresher of two equal streams supplies more.

### Stone
- Stone sets 4 mm at a time. If colors tie for the most of it, the spot's owner keeps it if they're among them, and otherwise whoever joined first takes it.
- `look` leaves out a color whose share of the water, or of the next stone, rounds to 0%. That color still counts, so the shares shown needn't add up to 100%.
- A twig or a notch clears the crust that hadn't yet set there.
- A notch cuts twigs and bedrock as it does stone. A core sample still lists the layers that were chipped away.

### Moves and seasons
- A move can be made anywhere, and everyone sees it on the map before dawn (in place of the spot's other mark). A spot has at most one move due, and the first to ask gets it.
- A move can be taken back from any connection that has its maker's key. The spot then has its usual mark, and later forecasts leave the move out.
- An `undo` of a plan lists its moves in their order, a line each, and then the effort. For a single move, or a `do` of one, it's all on one line. Moves that are due in a game that was saved without its plans count as single.
- `undo` gives the first of these refusals that applies, and then changes nothing: the wrong words, a bad spot, having no spring, the season being over, and having no move due there (which is also the answer for somebody else's move).
- Springs are given out from the middle: rust, jade, gold, blue, plum, teal. A player can join on any day before the last, and a spring that's left untended isn't freed until the next season.
- Days pass only while the server runs, and only once somebody has joined. A day that can't be saved doesn't happen.
- Players who tie for the most spots share the win. The finished hillside is on show for 15 days. Then a new one opens with every spring free, and only the old standings are kept, for one season.
- Each season's number decides its hillside, so season 1 is the same on every server.

### Plans and forecasts
- A forecast starts from the game as it was saved when the server took up the command, with everyone's moves that were due. It holds no spot for me, and a dawn or a rival's move may come before its reply does.
- A forecast lists the players in the order of that day's `score`, and the spots that I gain or lose by row, then column.
- `try` and `do` give the first of these refusals that applies: the wrong words (which includes over 10 moves), DAYS that isn't digits worth 1 to 60, a bad spot, moves from someone with no spring, nobody having joined, the season being over, too little effort (only for `do`), and the first move from the left that can't be made.
- That move's refusal names its spot, and says that it's in the plan twice, or else that someone is working there (even if that's me), or else that a notch would reach the river.
- `twig` and `chip` are refused as a `do` of that one move would be, but say "there" in place of the spot, and "no effort left" in place of the cost.

### Connections
- A name is 1 to 16 ASCII letters or digits. Commands, spots and names ignore case.
- A connection that loses its key to a fifth is told "Sorry, your key is in use on too many connections. Goodbye." It finishes a command that it has begun, and begins no other. Resuming with the same key again changes nothing, and a connection stops counting when it ends or takes another key.
- A key lasts for one season. A lost one can't be replaced, even if the connection broke before it arrived.
- A connection is closed after a wrong key, a line of over 256 bytes, or a first line that isn't a command.
- A watching guest's place is freed by `watch off`, by a successful `join` or `resume` (after which they go on watching), and by the connection ending. A guest who was refused a place isn't given one later, unless they ask again.
- When a season opens, a player who was watching takes a free place. If there's none, they're refused once, and stop watching.
- A guest who gives way to a newcomer is told that they've been silent too long, or, if they haven't finished a line, that the server is full. Taking over 5 seconds to finish a line counts as silence.
- A guest who hasn't finished a first line may give way in under 5 seconds, when a full server has more than three such new connections.
- Reading isn't talking, and nor is a line that arrives before the one ahead of it has been answered. After 5 silent seconds, a full server sends away every guest who isn't watching and has had lines or replies outstanding in the last 3. It doesn't wait for a newcomer. They're told that they've been silent too long, and their other lines go unanswered. One whose `join` is being saved stays if it succeeds.
- A connection that's sent away for its backlog or its key has a second and a half to catch up in reading, or it may miss the goodbye.
- A guest who isn't watching is disconnected after 30 silent minutes, and a player becomes a guest when the next season opens. Anyone is disconnected who takes over a minute between the start of a line and its end.
- On a server with room, anyone's reading may stall for a minute before they're dropped. That time only starts once the network's buffers are full, and the system reports reading in large steps, so a few KB a second may look like nothing. A watcher who falls behind skips to the latest map.
