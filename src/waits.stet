// The waits that clients have begun. The first thing that ends a wait is kept until its connection
// has looked, which may be much later if the client is slow to read or the machine has stalled.
import shared_state { Table, Visitor }
import ./test_set { TestSet }

pub type Progress = under_way | stable(TestSet) | interrupted

pub data WaitId { round: Int, number: Int }

// The waits that are under way all end together, so they share a row. Ending them then takes no
// more time or memory however many there are, which matters since `ground` does it.
data Round { numbers: Table<Int, ()> = Table(), progress: Progress = :under_way }

pub type Waits { rounds: Table<Int, Round> = Table(), round: Int = 0, begun: Int = 0 }

pub fn Waits.new() -> Waits { Waits {} }

pub fn Waits.visit_tables(edit self, edit visitor: Visitor) {
  @rounds.visit_with_rows(edit visitor, Round.visit_tables)
}

fn Round.visit_tables(edit self, edit visitor: Visitor) { @numbers.visit(edit visitor) }

// Returns none for a wait that has been forgotten.
pub fn Waits.progress(self, id: WaitId) -> Progress? {
  round = try @rounds.get(id.round)
  if round.numbers.has(id.number) { round.progress } else { none }
}

pub fn Waits.begin(edit self) -> WaitId {
  @begun += 1
  @rounds.get_or_insert(@round, Round {}).numbers.put(@begun, ())
  WaitId { round: @round, number: @begun }
}

pub fn Waits.any_under_way(self) -> Bool { @rounds.has(@round) }

// Ends every wait that's under way.
pub fn Waits.end_all(edit self, ending: Progress) {
  edit round = @rounds.get_to_edit(@round) else return
  round.progress = ending
  @round += 1
}

// This is safe to repeat, as a cleanup has to be.
pub fn Waits.forget(edit self, id: WaitId) {
  edit round = @rounds.get_to_edit(id.round) else return
  round.numbers.remove(id.number)
  if round.numbers.is_empty() { @rounds.remove(id.round) }
}
