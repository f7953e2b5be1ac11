// The waits that clients have begun. The first thing that ends a wait is kept until its connection
// has looked, which may be much later if the client is slow to read or the machine has stalled.
import shared_state { Table, Visitor }
import ./test_set { TestSet }

pub type WaitProgress = under_way | stable(TestSet) | interrupted

pub data WaitId { round: Int, number: Int }

// The waits that are under way all end together, so they share a row. Ending them then takes no
// more time or memory however many there are, which matters since `ground` does it.
data Round { numbers: Table<Int, ()> = Table(), progress: WaitProgress = :under_way }

pub type Waits { rounds: Table<Int, Round> = Table(), round: Int = 0, begun: Int = 0 }
  // Only the present round is under way, and there's none after it.
  claim every key: Int {
    if @rounds.get(key) is some(round) {
      key <= @round and (round.progress is :under_way) == (key == @round)
    }
  }

  claim every key: Int {
    if @rounds.get(key) is some(round) and round.progress is :stable(set) { set.is_stable() }
  }

  claim every id: WaitId { id.number <= @begun or @progress(id) is none }

pub fn Waits.new() -> Waits { Waits {} }

pub fn Waits.visit_tables(edit self, edit visitor: Visitor) {
  claim every id: WaitId { @progress(id) == (old self).progress(id) }

  @rounds.visit_with_rows(edit visitor, Round.visit_tables)
}

fn Round.visit_tables(edit self, edit visitor: Visitor) { @numbers.visit(edit visitor) }

// Returns none for a wait that has been forgotten.
pub fn Waits.progress(self, id: WaitId) -> WaitProgress? {
  round = try @rounds.get(id.round)
  if round.numbers.has(id.number) { round.progress } else { none }
}

pub fn Waits.begin(edit self) -> WaitId {
  claim (old self).progress(result) is none and @progress(result) == :under_way
  claim every id: WaitId { id == result or @progress(id) == (old self).progress(id) }

  @begun += 1
  @rounds.get_or_insert(@round, Round {}).numbers.put(@begun, ())
  WaitId { round: @round, number: @begun }
}

pub fn Waits.any_under_way(self) -> Bool { @rounds.has(@round) }

// Ends every wait that's under way.
pub fn Waits.end_all(edit self, ending: WaitProgress) {
  proved require ending is :interrupted or (ending is :stable(set) and set.is_stable())
  claim every id: WaitId {
    before = (old self).progress(id)
    @progress(id) == if before == :under_way { some(ending) } else { before }
  }

  edit round = @rounds.get_to_edit(@round) else return
  round.progress = ending
  @round += 1
}

// This is safe to repeat, as a cleanup has to be.
pub fn Waits.forget(edit self, id: WaitId) {
  // That no other wait is forgotten with it is only tested, since a Table doesn't claim that
  // `is_empty` means it has no keys.
  claim @progress(id) is none
  claim every other: WaitId {
    @progress(other) is none or @progress(other) == (old self).progress(other)
  }

  edit round = @rounds.get_to_edit(id.round) else return
  round.numbers.remove(id.number)
  if round.numbers.is_empty() { @rounds.remove(id.round) }
}
