// Shares one board among all connections, so that each change is routed once. It's only a cache of
// what the saved state implies.
import ./board { Board }
import ./river { River }
import ./state { State }

pub shared port Latest = Cache { get, set }

pub data Cache { board: Frozen<Board>? = none }

pub fn Cache.get(self) -> Frozen<Board>? { @board }

pub fn Cache.set(edit self, take board: Frozen<Board>?) { @board = board }

pub fn board_for(state: State, river: River) -> Frozen<Board>? {
  board = Board.of(state, river, Latest.get())
  Latest.set(board)
  board
}
