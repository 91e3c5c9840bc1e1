// Gives out a mold's inserts one by one, each time the largest that no remaining insert blocks.
// An insert is known by its index in the order of removal.
import ./mold { Mold }
import ./search { Insert }

data Entry { size: Int, blockers_left: Int = 0, blocks: List<Int> = [] }

data Ready { index: Int, size: Int }

pub type Lineup { entries: List<Entry>, ready: Heap<Ready> }

// Of two inserts that are as large, the earlier goes first.
fn goes_first(a: Ready, b: Ready) -> Bool { (-a.size, a.index) < (-b.size, b.index) }

// The turns of the other pieces that this one has to wait for. It leaves out those that are beyond
// a piece that slides the same way, since that piece waits for them.
fn blockers(mold: Mold, insert: Insert, own_turn: Int) -> Set<Int> {
  var turns = Set<Int>()
  for cube in insert.cubes {
    var ahead = cube.moved(insert.side, 1)
    while mold.owners.bounds.has(ahead) {
      :piece(turn) = mold.owners.at(ahead) else panic("only pieces are ahead of a piece")
      if turn != own_turn { turns.add(turn) }
      if mold.pulls[turn] == insert.side { break }
      ahead = ahead.moved(insert.side, 1)
    }
  }

  turns
}

// The inserts have to be the mold's last pieces, in their order.
pub fn Lineup.new(mold: Mold, inserts: [Insert]) -> Lineup {
  first_turn = mold.pulls.size - inserts.size
  entries = inserts.map(insert => Entry { size: insert.cubes.size })
  var lineup = Lineup { entries, ready: Heap() }
  for index, insert in inserts {
    for turn in blockers(mold, insert, first_turn + index) {
      if turn < first_turn { continue }  // The cores and the halves have gone already.
      lineup.entries[turn - first_turn].blocks.push(index)
      lineup.entries[index].blockers_left += 1
    }

    lineup.queue_if_free(index)
  }

  lineup
}

fn Lineup.queue_if_free(edit self, index: Int) {
  Entry { size, blockers_left, .. } = @entries[index]
  if blockers_left == 0 { @ready.push(Ready { index, size }, goes_first) }
}

// Takes out the next insert, which frees those that were waiting only for it.
pub fn Lineup.pop(edit self) -> Int? {
  next = try @ready.pop(goes_first)
  for behind in replace(edit @entries[next.index].blocks, []) {
    @entries[behind].blockers_left -= 1
    @queue_if_free(behind)
  }

  next.index
}
